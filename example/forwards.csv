village,from,when,to
Talea,2101,busy,2102
Talea,200,no_answer,outside:+529515550120
Yaviche,2151,always,2101
Yaviche,2102,unreachable,2150
Tabaá,2150,no_answer,0661
Tabaá,2203,no_answer,feature:voicemail
