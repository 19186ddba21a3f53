
94249814 4627 10 2 2471
