material,old,new
M1,50,49.4
M2,52,50.0
M3,55,53.0
M4,57,58.0
M5,60,60.7
M6,440,438.0
M7,443,441.0
M8,445,446.4
M9,448,446.4
M10,450,451.0
