material,old,new
K1,3.1,3.3
K2,3.4,3.6
K3,3.8,4.0
K4,3.9,4.1
K5,4.3,4.5
K6,4.6,4.8
K7,4.9,5.1000000000000005
K8,5.4,5.6
K9,5.8,6.0
K10,6.3,6.5
