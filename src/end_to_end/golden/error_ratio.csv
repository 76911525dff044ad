material,old,new
M1,51,55
M2,52,62
M3,64,66
M4,85,75
M5,82,85
M6,97,91
M7,102,96
M8,104,106
M9,106,110
M10,112,122
M11,129,130
M12,138,135
M13,146,148
M14,159,152
M15,160,157
M16,167,164
M17,169,182
M18,173,189
M19,196,194
M20,205,205
