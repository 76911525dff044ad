New;Day; Material ;OLD
3.4;Mon;K1;2.9
3.7;Mon;K2;3.1
4.0;Mon;K3;3.3
4.4;Mon;K4;3.6
4.5;Mon;K5;3.9
4.7;Mon;K6;4.2
5.0;Mon;K7;4.8
5.5;Mon;K8;4.9
5.6;Mon;K9;5.3
6.0;Mon;K10;5.6
6.3;Mon;K11;5.8
6.6;Mon;K12;6.2
;;;
