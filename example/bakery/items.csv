item,lead_days,pack_size,risk_percent,on_hand,on_order
Butter,2,10,5,14,0
