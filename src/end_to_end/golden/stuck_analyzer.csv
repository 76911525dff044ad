material,old,new
M1,40,101
M2,50,99
M3,60,100
M4,70,102
M5,80,98
M6,90,100
M7,100,101
M8,110,99
M9,120,100
M10,130,102
M11,140,99
M12,150,100
