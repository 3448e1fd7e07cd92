
700073950 4707 9 2 3403
