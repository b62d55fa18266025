
587532461 2607 6 2 2107
