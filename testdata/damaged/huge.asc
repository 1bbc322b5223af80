0 0 1 1 4294967296 4294967296 1
