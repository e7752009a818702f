
2375427976 3528 11 2 2073
