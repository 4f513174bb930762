
3143236938 56557 60 2 4384
