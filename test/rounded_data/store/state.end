
4044150307 17948 30 2 4503
