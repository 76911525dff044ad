material,old,new
Pool A,70,72
Pool A‎,72,74
Pool⁠ B,140,141
pool b,142,143
