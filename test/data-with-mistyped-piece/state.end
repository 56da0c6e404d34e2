
3686066979 1998 7 2 1718
