-90 -180 90 90 3 4 1
59.4453 71.9389 -92.6737 89.1600
-81.7640 -31.8519 22.1655 83.6174
-32.0081 84.8395 9.0288 -37.5099
