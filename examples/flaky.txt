# builds   result     cost
1000-1597  pass       4m
1598-1601  fail,pass  4m    # a timeout, which goes away when the test is run again
1602-1699  pass       4m
1700-1999  fail       5m
