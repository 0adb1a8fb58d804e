
2022625266 12953 21 2 5991
