ncols 2
nrows 2
