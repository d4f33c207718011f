first,last,purpose
0,0,Llamadas al exterior
8000,8999,Pueblos que se unan después
