material,old,new
Ⅳ,50,51
①,100,102
甲,150,149
