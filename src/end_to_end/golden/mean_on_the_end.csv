material,old,new
A,0.02,0.02
B,0.03,0.04
C,0.05,0.05
D,0.06,0.05
E,0.08,0.08
F,0.09,0.10
G,0.11,0.11
H,0.13,0.12
Edge,0.1,0.15
Over,0.14,0.16
edge,0.2,0.16
over,0.18,0.16
