material,old,new,set aside
K1,2.8,2.8,
K2,3.1,3.1,
K3,3.5,3.8,
K4,3.9,3.9,
K5,4.2,4.2,
K6,4.6,4.6,
K7,5.0,4.6,
K8,5.4,5.4,
K9,5.9,5.9,
K10,6.3,6.3,
