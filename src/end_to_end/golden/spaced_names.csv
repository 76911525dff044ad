material,old,new
Pool A,70,72
Pool  A,72,73
pool a,71,74
PoolA,140,143
