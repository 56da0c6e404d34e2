# An example to try the server with. Use your own studio's figures for real glass.
# up to (mm)   soak (minutes)   cooling (minutes)
6              30               120
12             60               240
19             90               420
25             120              600
50             240              2160
