
1307641565 3582 14 2 2423
