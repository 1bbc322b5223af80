41 0 -1 1 2 2 1
1 2 3 4
