harbor,kind,depth,per_meter
1,jetty,3.5,40
2,jetty,1.6,0
2,buoy,4,30
2,rock,2.50,10
3,jetty,3,20
3,buoy,5,20
3,rock,,20
4,jetty,6,55
5,anchor,5,0
