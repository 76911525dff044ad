material,old,new
M1,40,37.7
M2,50,<40
M3,60,<40
M4,70,<40
M5,80,<40
M6,90,<40
M7,100,102.4
M8,110,109.0
M9,120,121.4
M10,130,132.0
M11,140,142.0
M12,150,152.0
M13,160,157.7
M14,170,170.0
M15,180,180.0
M16,190,191.4
M17,200,199.4
M18,210,208.7
M19,220,218.7
M20,230,229.0
M21,240,238.7
M22,250,252.4
M23,260,260.4
M24,270,271.7
M25,280,281.0
M26,290,292.0
M27,300,302.0
M28,310,310.0
M29,320,319.0
M30,330,331.4
M31,340,341.7
M32,350,351.0
M33,360,361.4
M34,370,372.0
M35,380,381.0
M36,390,390.4
M37,400,402.4
M38,410,411.0
M39,420,419.0
M40,430,429.4
M41,>500,304.0
