
2001309607 2251 9 2 1654
