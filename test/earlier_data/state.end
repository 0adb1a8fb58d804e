
648608968 17389 35 2 5713
