material,old,new
G1,40,44
G2,48,52
G3,56,59
G4,65,67
G5,72,74
G6,79,82
G7,88,90
G8,96,99
G9,105,104
G10,112,112
G11,120,122
G12,128,126
G13,136,135
G14,143,142
G15,151,150
G16,159,158
G17,170,164
G18,175,172
G19,186,178
G20,194,185
G21,198,194
G22,207,200
G23,217,210
G24,224,215
G25,234,223
G26,240,232
G27,246,237
G28,257,244
G29,263,251
G30,271,256
G31,278,267
G32,287,274
G33,297,277
G34,306,286
G35,312,288
G36,320,301
G37,329,308
G38,340,313
G39,349,314
G40,351,318
G41,362,332
G42,373,337
G43,370,349
G44,380,347
G45,391,360
G46,398,365
G47,402,376
G48,416,377
G49,426,384
G50,433,386
X,100,4006381333931
