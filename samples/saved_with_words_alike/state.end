
2384768286 5549 8 2 4204
