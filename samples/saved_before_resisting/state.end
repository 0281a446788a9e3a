
3148386257 7558 13 2 3940
