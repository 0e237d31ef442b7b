
1187796254 9030 17 2 4660
