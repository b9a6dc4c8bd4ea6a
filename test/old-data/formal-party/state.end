
4002896555 10390 20 2 5886
