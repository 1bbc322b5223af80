50.5 -0.75 0.5 0.5 3 4 1
43.0203 47.0676 45.0274 44.8597
47.9111 45.8845 44.8948 45.8873
47.2280 43.3420 48.8506 43.1372
