
2923619651 9998 22 2 2604
