village,number,name,members
Talea,200,Clínica,2103 2105
Yaviche,200,Casa de salud,2102 2150
Tabaá,250,Topiles,2101 2203
