expect without_loops([1, 2, 3, 4, 2, 5, 3, 6]) == [1, 2, 5, 3, 6]
