-90 0 60 90 4 5 1
49.9590 68.9762 -96.3865 57.5477 49.9590
15.7038 -98.1843 -90.6546 -63.8161 15.7038
-60.6957 51.1473 85.9311 88.4088 -60.6957
-29.0414 4.9404 55.1206 -78.3894 -29.0414
