
2794103400 15446 26 2 6910
