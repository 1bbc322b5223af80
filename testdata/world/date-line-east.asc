-18 179.25 1 0.5 3 4 1
55.7047 52.7602 52.0106 57.2284
53.2567 53.2929 57.8945 57.2344
53.7358 57.7689 55.2353 56.0670
