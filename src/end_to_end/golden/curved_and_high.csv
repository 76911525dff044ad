material,old,new
G1,43,52
G2,45,60
G3,52,66
G4,58,71
G5,62,77
G6,66,85
G7,74,90
G8,77,96
G9,81,102
G10,87,108
G11,91,113
G12,97,121
G13,101,125
G14,107,135
G15,111,139
G16,116,147
G17,121,154
G18,127,160
G19,132,165
G20,135,170
G21,142,178
G22,147,183
G23,152,191
G24,157,196
G25,162,203
G26,168,208
G27,172,214
G28,176,223
G29,183,227
G30,187,234
G31,191,240
G32,198,244
G33,202,253
G34,208,257
G35,212,264
G36,218,272
G37,222,277
G38,226,285
G39,231,291
G40,238,296
G41,273,337
G42,288,353
G43,297,374
G44,316,389
G45,330,404
G46,344,421
G47,360,439
G48,375,454
G49,389,467
G50,405,482
G51,422,495
G52,437,508
