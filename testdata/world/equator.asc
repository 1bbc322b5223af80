-0.75 -79 0.5 0.5 4 3 1
25.8144 24.4794 26.2626
26.4436 23.0787 24.3004
24.6769 28.4981 27.5944
23.9576 27.7829 23.8326
