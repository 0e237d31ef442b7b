
2642412645 16348 30 2 4992
