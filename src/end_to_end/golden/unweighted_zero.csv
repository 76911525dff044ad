material,old,new
T1,0,0
T2,11,10
T3,14,14
T4,19,17
T5,24,24
T6,32,32
T7,44,44
T8,58,62
T9,80,71
T10,116,109
T11,145,151
T12,203,201
T13,262,274
T14,344,388
T15,470,491
T16,668,674
T17,893,919
T18,1040,1206
T19,1624,1606
T20,2343,2120
