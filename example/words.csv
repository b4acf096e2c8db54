start,end,word
0.0,0.4,Where
0.4,0.8,did
0.8,1.2,you
1.2,1.6,grow
1.6,2.0,up?
2.4,2.8,In
2.8,3.2,"Saint-Boniface,"
3.2,3.6,right
3.6,4.0,by
4.0,4.4,the
4.4,4.8,river.
5.0,5.4,Mm-hmm.
5.6,6.0,We
6.0,6.4,lost
6.4,6.8,the
6.8,7.2,house
7.2,7.6,in
7.6,8.0,the
8.0,8.4,1950
8.4,8.8,flood.
9.2,9.6,My
9.6,10.0,brother
10.0,10.4,never
10.4,10.8,forgave
10.8,11.2,our
11.2,11.6,father.
12.0,12.4,Then
12.4,12.8,we
12.8,13.2,moved
13.2,13.6,north.
14.0,14.4,Did
14.4,14.8,you
14.8,15.2,ever
15.2,15.6,go
15.6,16.0,back?
16.4,16.8,Oui.
