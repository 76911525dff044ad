material,old,new, Set Aside ,note
G1,40,41,,
G2,42,44,,
G3,45,46,,
G4,50,49,,
G5,51,53,,
G6,56,55,,
G7,59,57,,
G8,61,62,,
G9,64,64,,
G10,68,70,,
G11,74,75,,
G12,79,78,,
G13,84,85,,
G14,91,89,,
G15,95,920,decimal slip,
G16,100,98,,
G17,105,111,,
G18,110,118,,
G19,123,123,,
G20,131,133,,
G21,141,139,,
G22,146,147,,
G23,154,158,,
G24,164,172,,
G25,171,175,,
G26,185,183,,
G27,208,193,,
G28,212,214,,
G29,235,221,,
G30,247,241,,
G31,257,257,,
G32,277,270,,
G33,291,296,,
G34,322,298,,
G35,340,340,,
G36,348,357,,
G37,370,390,,
G38,399,400,,
G39,421,425,,
G40,448,447,,
G15,95,92,,rerun
