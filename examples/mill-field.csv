bag,interval,kind,size,count
401,Plowsoil,Medieval pottery,small,61
402,Plowsoil,Medieval pottery,small,44
402,Plowsoil,Medieval pottery,large,28
403,Spit 1,Medieval pottery,small,21
403,Spit 1,Medieval pottery,large,1
404,Spit 2,Medieval pottery,small,2
404,Spit 2,Iron Age pottery,small,5
405,Spit 3,Iron Age pottery,small,71
405,Spit 3,Medieval pottery,small,1
406,Spit 4,Iron Age pottery,small,140
407,Spit 5,Iron Age pottery,small,67
407,Spit 5,Medieval pottery,large,1
