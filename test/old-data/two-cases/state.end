
3174266727 9785 19 2 5264
