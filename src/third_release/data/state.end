
3277159358 20956 22 2 4639
