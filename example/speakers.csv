start,end,speaker
0.0,2.1,Paul
2.3,4.9,Thérèse
5.0,5.4,Paul
5.5,13.7,Thérèse
13.2,16.1,Paul
16.3,16.9,Thérèse
