
50375373 8884 12 2 4512
