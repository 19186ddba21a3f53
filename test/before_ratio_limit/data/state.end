
15867973 4463 10 2 2277
