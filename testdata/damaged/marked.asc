40.0 254.0 0.5 0.25 3 4 1
-16.0000 -16.4000 -17.0000 -17.8000
-15.2000 -88.8888 -16.3000 -17.1000
-14.1000 -14.9000 -15.6000 -16.0001
