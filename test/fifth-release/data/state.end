
2518204907 11660 14 2 8322
