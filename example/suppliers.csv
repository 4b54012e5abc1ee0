supplier,order_days,minimum_packs
Dairy,Mon Thu,15
Grocer,Tue,3
