
2874781919 14877 14 3 11531
