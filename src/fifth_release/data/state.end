
2079669949 24100 21 2 4818
