
1289081133 3980 10 2 2277
