
3076268004 15803 28 2 7473
