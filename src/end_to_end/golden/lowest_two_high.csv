material,old,new
M1,40,48.0
M2,50,58.0
M3,60,58.0
M4,70,71.0
M5,80,80.7
M6,90,88.0
M7,100,98.0
M8,110,111.4
M9,120,118.4
M10,130,131.0
M11,140,139.4
M12,150,148.0
M13,160,157.7
M14,170,168.4
M15,180,181.7
M16,190,191.4
M17,200,199.0
M18,210,208.4
M19,220,219.0
M20,230,231.4
M21,240,239.0
M22,340,339.4
M23,350,349.0
M24,360,359.7
M25,370,371.4
M26,380,377.7
M27,390,389.7
M28,400,400.4
M29,410,412.0
M30,420,422.4
M31,430,429.0
M31,430,>435
