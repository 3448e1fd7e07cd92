
2158076687 16942 16 2 11434
