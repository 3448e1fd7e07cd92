
254718849 11456 25 2 4699
