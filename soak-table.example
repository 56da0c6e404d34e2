# An example to try the server with. Use your own studio's figures for real glass.
# up to (mm)   soak (minutes)
6              30
12             60
19             90
25             120
50             240
