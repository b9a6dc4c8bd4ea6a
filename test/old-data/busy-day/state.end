
978307489 37959 75 2 5264
