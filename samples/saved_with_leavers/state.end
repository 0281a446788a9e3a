
1564161146 13726 27 2 4204
