expect solve([[0.0, 2.0, 6.0], [4.0, 1.0, 7.0]]) == some([1.0, 3.0])
expect solve([[1.0, 2.0, 3.0], [2.0, 4.0, 5.0]]) is none
