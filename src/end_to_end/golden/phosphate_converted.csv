material,old,new
P20,0.65,0.71
P21,0.68,0.74
P22,0.71,0.77
P23,0.74,0.81
P24,0.77,0.84
P25,0.81,0.87
P26,0.84,0.90
P27,0.87,0.94
P28,0.90,0.97
P29,0.94,1.00
P30,0.97,1.03
P31,1.00,1.07
P32,1.03,1.10
P33,1.07,1.13
P34,1.10,1.16
P35,1.13,1.19
P36,1.16,1.23
P37,1.19,1.26
P38,1.23,1.29
P39,1.26,1.32
P40,1.29,1.36
P41,1.32,1.39
P42,1.36,1.42
P43,1.39,1.45
P44,1.42,1.49
P45,1.45,1.52
P46,1.49,1.55
P47,1.52,1.58
P48,1.55,1.61
P49,1.58,1.65
P50,1.61,1.68
P51,1.65,1.71
P52,1.68,1.74
P53,1.71,1.78
P54,1.74,1.81
P55,1.78,1.84
P56,1.81,1.87
P57,1.84,1.91
P58,1.87,1.94
P59,1.91,1.97
