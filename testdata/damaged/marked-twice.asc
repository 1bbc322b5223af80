40.0 254.0 0.5 0.25 3 4 1
-16.0000 -88.8887 -88.8889 88.8888
-15.2000 -15.5000 -16.3000 -8.8888802E+01
-14.1000 -88.8888 -15.6000 -16.0001
