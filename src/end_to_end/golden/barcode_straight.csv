material,old,new
M01,35,37
M01,35,37
M02,37,39
M03,41,42
M04,42,45
M05,46,47
M06,49,49
M07,51,53
M08,54,56
M08,53,57
M09,58,60
M10,62,63
M11,66,69
M12,71,72
M13,75,75
M14,80,80
M15,84,90
M15,83,89
M16,92,94
M17,98,101
M18,105,106
M19,110,4006381333931
M20,116,121
M21,124,131
M22,130,135
M22,132,133
M23,147,141
M24,151,155
M25,166,161
M26,176,175
M27,184,187
M28,198,198
M29,209,216
M29,215,207
M30,228,232
M31,236,245
M32,252,266
M33,271,276
M34,287,294
M35,306,310
M36,337,325
M36,310,334
M37,348,359
M38,371,379
M39,398,411
M40,420,429
M41,463,464
M42,473,508
M43,512,>500
M44,<20,<20
