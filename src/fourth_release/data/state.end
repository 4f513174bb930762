
688456198 17233 12 3 8299
