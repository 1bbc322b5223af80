  0.24000000000000E+02 -0.10000000000000E+00  0.16666666666667E-01  0.16666666666667E-01 2 7 1
 1 2 3 4 5 6 7 8
 9 10 11 12 13 14.00006
