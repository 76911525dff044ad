material,old,new
G1,42,44
G2,46,48
G3,52,52
G4,59,57
G5,62,63
G6,68,67
G7,73,71
G8,77,76
G9,80,80
G10,85,87
G11,92,92
G12,97,95
G13,102,102
G14,108,106
G15,112,110
G16,116,114
G17,120,123
G18,124,128
G19,132,132
G20,138,138
G21,143,142
G22,146,146
G23,151,152
G24,156,158
G25,160,161
G26,166,164
G27,174,169
G28,177,176
G29,184,180
G30,188,186
G31,192,191
G32,198,196
G33,202,202
G34,209,204
G35,214,213
G36,216,217
G37,221,224
G38,227,227
G39,232,232
G40,237,236
X,241,>500
Y,39,40
Z,38,<20
