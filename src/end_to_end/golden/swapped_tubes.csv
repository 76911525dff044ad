material,old,new,set aside
G1,40,44,
G2,44,46,
G3,46,48,
G4,49,488,tubes swapped
G5,51,53,
G6,54,58,
G7,59,63,
G8,63,67,
G9,68,70,
G10,68,76,
G11,75,80,
G12,80,89,
G13,88,92,
G14,90,98,
G15,96,105,
G16,101,109,
G17,113,114,
G18,119,125,
G19,129,131,
G20,136,148,
G21,139,148,
G22,154,158,
G23,158,176,
G24,177,186,
G25,189,198,
G26,194,197,
G27,212,216,
G28,224,237,
G29,232,249,
G30,264,271,
G31,262,284,
G32,289,307,
G33,313,323,
G34,327,350,
G35,339,376,
G36,375,388,
G37,392,419,
G38,410,423,
G39,455,51,tubes swapped
G40,300,>500,
