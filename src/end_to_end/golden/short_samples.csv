material,old,new,set aside
G1,39,39,
G2,43,41,
G3,45,44,
G4,49,49,
G5,53,51,
G6,55,55,
G7,57,59,
G8,60,62,
G9,67,66,
G10,69,74,
G11,74,74,
G12,79,79,
G13,84,84,
G14,93,91,
G15,96,98,
G16,106,102,
G17,107,114,
G18,112,115,
G19,124,129,
G20,128,125,
G21,140,138,
G22,146,150,
G23,157,159,
G24,165,173,
G25,183,179,
G26,187,193,
G27,203,199,
G28,212,220,
G29,227,228,
G30,243,244,
G31,257,125," clot, not rerun "
G32,283,278,
G33,286,300,
G34,312,313,
G35,337,348,
G36,355,366,
G37,390,370,
G38,393,408,
G39,408,425,
G40,462,464,

g10,69.0,<40,short sample
G10,,35.5,short sample
G41,,,no tube
﻿G­2​,43,41, 
