
3181205837 11309 16 2 4380
