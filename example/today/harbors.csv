id,name,fee,distance,lat,lon
1,Vaxholm,450,9,59.4025,18.353
2,Grinda,400,16,59.411,18.556
3,Finnhamn,300,25,59.48,18.815
4,Sandhamn,550,30,59.289,18.914
5,Rödlöga,,42,,19.165
