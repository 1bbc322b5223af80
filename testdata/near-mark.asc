-88.8888 -88.8888 1 1 2 2 1
-88.8887 -88.8889
88.8888 0
