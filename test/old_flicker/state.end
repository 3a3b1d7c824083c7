
319926224 13500 12 2 4512
