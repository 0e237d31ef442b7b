
2435603221 11844 21 2 4603
