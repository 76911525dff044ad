material,old,new,set aside
M1,40,38,
M2,50,50,
M3,60,62,
M4,70,69,
M5,80,81,
M6,90,88,
M7,100,100,
M8,110,112,
M9,120,119,
M10,130,131,
M11,140,138,
M12,150,150,
M13,160,162,
M14,170,169,
M15,180,181,
M16,190,188,
M17,200,200,
M18,210,212,
M19,220,219,
M20,230,231,
M21,240,238,
M22,250,250,
M23,260,262,
M24,270,269,
M23,260,2600,decimal slip
M24,270,>500,clot
