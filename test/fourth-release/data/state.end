
359852416 8843 12 2 5861
