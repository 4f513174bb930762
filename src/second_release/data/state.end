
3838742854 18403 12 3 9448
