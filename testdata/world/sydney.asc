-34.5 150.5 0.5 0.25 3 4 1
22.7374 23.4507 23.7712 24.6547
23.4394 24.5339 19.1740 21.7937
24.6601 22.8938 24.4054 19.6792
