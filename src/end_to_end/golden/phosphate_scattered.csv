material,old,new
P1,0.678,0.678
P2,0.678,0.710
P3,0.710,0.710
P4,0.743,0.775
P5,0.743,0.807
P6,0.807,0.840
P7,0.840,0.872
P8,0.872,0.840
P9,0.936,0.936
P10,0.936,0.969
P11,0.969,1.001
P12,1.001,1.033
P13,1.001,1.098
P14,1.033,1.098
P15,1.098,1.130
P16,1.130,1.162
P17,1.098,1.195
P18,1.195,1.227
P19,1.259,1.227
P20,1.259,1.259
P21,1.292,1.292
P22,1.292,1.388
P23,1.356,1.388
P24,1.388,1.388
P25,1.388,1.453
P26,1.421,1.485
P27,1.453,1.518
P28,1.485,1.582
P29,1.550,1.582
P30,1.550,1.615
P31,1.615,1.615
P32,1.647,1.679
P33,1.679,1.711
P34,1.711,1.744
P35,1.744,1.776
P36,1.808,1.808
P37,1.776,1.841
P38,1.841,1.841
P39,1.873,1.905
P40,1.873,1.937
