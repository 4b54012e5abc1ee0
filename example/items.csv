item,lead_days,pack_size,risk_percent,on_hand,on_order,supplier
Milk,2,12,2,45,48,Dairy
Olive oil,7,6,5,11,12,Grocer
Party candles,5,10,10,8,0,Grocer
