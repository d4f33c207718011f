village,code,name,emergency,to
Talea,911,Emergencias,yes,200
Talea,066,Policía,yes,outside:+529515550166
Talea,*100,Saldo,no,feature:balance
Talea,*20,Tienda,no,2104
Yaviche,911,Emergencias,yes,200
Yaviche,*100,Saldo,no,feature:balance
Yaviche,*20,Agencia,no,2150
Tabaá,911,Emergencias,yes,2150 250
Tabaá,*100,Saldo,no,feature:balance
Tabaá,210,Taxi,no,2203
