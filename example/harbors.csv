id,name,fee,distance
1,Vaxholm,450,9
2,Grinda,400,16
3,Finnhamn,300,25
4,Möja,250,28
5,Sandhamn,550,30
6,Utö,350,38
7,Nämdö,250,28
8,Rödlöga,,42
