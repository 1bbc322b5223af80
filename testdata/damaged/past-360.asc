0 359.5 1 1 2 2 1
1 2 3 4
