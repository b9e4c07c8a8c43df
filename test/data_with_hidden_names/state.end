
1457038330 10043 18 2 5473
