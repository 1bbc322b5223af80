51 -180.75 0.25 0.5 3 4 1
-1.7713 2.6459 1.1439 2.7994
2.3625 -1.2073 -0.8329 -2.0043
-2.1258 -2.6092 -1.1918 0.6187
