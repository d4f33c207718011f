village,number,name,sim,status
Talea,2101,Luz Hernández,334070000000101,
Talea,2102,Ángel Bautista,334070000000102,
Talea,2103,Enfermera Rosa Cruz,334070000000103,
Talea,2104,Tienda La Esperanza,334070000000104,
Talea,2105,Doctor Efrén Chávez,334070000000105,
Talea,3101,,,former
Yaviche,2101,Oswaldo Martínez,334070000000201,
Yaviche,2102,Enfermera Inés Flores,334070000000202,
Yaviche,2150,Agencia municipal,334070000000203,
Yaviche,2151,Berta Yescas,334070000000204,
Yaviche,8001,Molino de café,334070000000205,
Tabaá,2101,Celso Mendoza,334070000000301,
Tabaá,2150,Partera Juana Fabián,334070000000302,
Tabaá,2203,Zenón López,334070000000303,
Tabaá,0661,Panadería Alicia,334070000000304,
