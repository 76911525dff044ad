material,old,new
M1,125,127
M2,132,134
M3,139,142
M4,146,148
M5,153,155
M6,129,131
M7,136,138
M8,143,145
M9,150,152
M10,126,128
M11,133,135
M12,140,142
M13,147,149
M14,154,156
M15,130,132
M16,137,139
M17,144,146
M18,151,153
M19,127,129
M20,134,136
M21,141,143
M22,148,150
M23,155,157
M24,131,133
M25,138,140
M26,145,147
M27,152,154
M28,128,130
M29,135,137
M30,142,144
M31,149,151
M32,125,127
M33,132,134
M34,139,141
M35,146,148
M36,153,155
M37,129,131
M38,136,138
M39,143,145
M40,150,152
