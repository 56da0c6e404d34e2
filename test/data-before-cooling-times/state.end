
3226473527 1986 9 2 1550
