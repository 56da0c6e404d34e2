
1976614884 2286 10 2 1716
