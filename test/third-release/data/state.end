
216003447 6653 10 2 4717
