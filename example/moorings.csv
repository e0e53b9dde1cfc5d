harbor,kind,depth,shelter
1,jetty,3.5,2
2,jetty,1.6,5
2,buoy,4,3
2,rock,2.5,2
3,jetty,3,4
4,jetty,2.4,4
5,jetty,3.5,3
6,jetty,2.8,4
7,jetty,2.4,4
8,anchor,5,1
