0 0 1 1 2 2 1
200 -200
3 200.0001
