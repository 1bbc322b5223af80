0 0 1 1 2 2 1
1 NaN 3 4
