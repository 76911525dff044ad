material,old,new
M1,128,130
M2,129,131
M3,133,135
M4,134,136
M5,139,141
M6,140,142
M7,141,143
M8,146,148
M9,147,149
M10,152,154
