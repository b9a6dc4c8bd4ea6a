
4081264891 11808 23 2 5626
