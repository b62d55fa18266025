
2763634627 2562 5 2 2326
