
973402170 11098 19 2 6910
