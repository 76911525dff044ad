material,old,new
B1,-18.0,-17.7
B2,-14.0,-14.2
B3,-10.0,-9.5
B4,-8.2,-8.2
B5,-6.5,-6.4
B6,-5.1,-4.9
B7,-3.4,-3.6
B8,-2.2,-2.5
B9,-0.9,-1.5
B10,0.4,0.8
B11,1.8,1.6
B12,3.1,2.9
B13,4.6,4.6
B14,6.3,6.9
B15,8.0,7.5
B16,12.5,12.6
