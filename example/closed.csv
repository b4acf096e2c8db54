start,end,until
0:09.0,0:11.5,2045-12-31
