item,date,sold,available
Milk,2026-10-09,36,yes
Milk,2026-10-10,41,yes
Milk,2026-10-11,43,yes
Milk,2026-10-12,38,yes
Milk,2026-10-13,36,yes
Milk,2026-10-14,40,yes
Milk,2026-10-15,41,yes
Milk,2026-10-16,43,yes
Milk,2026-10-17,36,yes
Milk,2026-10-18,36,yes
Milk,2026-10-19,42,yes
Milk,2026-10-20,41,yes
Milk,2026-10-21,45,yes
Milk,2026-10-22,43,yes
Milk,2026-10-23,40,yes
Milk,2026-10-24,39,yes
Milk,2026-10-25,48,yes
Milk,2026-10-26,39,yes
Milk,2026-10-27,38,yes
Milk,2026-10-28,37,yes
Milk,2026-10-29,40,yes
Milk,2026-10-30,40,yes
Milk,2026-10-31,39,yes
Milk,2026-11-01,40,yes
Milk,2026-11-02,41,yes
Milk,2026-11-03,42,yes
Milk,2026-11-04,43,yes
Milk,2026-11-05,41,yes
Milk,2026-11-06,35,yes
Milk,2026-11-07,42,yes
Milk,2026-11-08,36,yes
Milk,2026-11-09,39,yes
Milk,2026-11-10,36,yes
Milk,2026-11-11,40,yes
Milk,2026-11-12,38,yes
Milk,2026-11-13,41,yes
Milk,2026-11-14,50,yes
Milk,2026-11-15,40,yes
Milk,2026-11-16,43,yes
Milk,2026-11-17,36,yes
Milk,2026-11-18,39,yes
Milk,2026-11-19,42,yes
Milk,2026-11-20,40,yes
Milk,2026-11-21,41,yes
Milk,2026-11-22,40,yes
Milk,2026-11-23,37,yes
Milk,2026-11-24,42,yes
Milk,2026-11-25,38,yes
Milk,2026-11-26,46,yes
Milk,2026-11-27,38,yes
Milk,2026-11-28,42,yes
Milk,2026-11-29,40,yes
Milk,2026-11-30,43,yes
Milk,2026-12-01,38,yes
Milk,2026-12-02,43,yes
Milk,2026-12-03,40,yes
Milk,2026-12-04,44,yes
Milk,2026-12-05,42,yes
Milk,2026-12-06,40,yes
Milk,2026-12-07,38,yes
Milk,2026-12-08,42,yes
Milk,2026-12-09,41,yes
Milk,2026-12-10,45,yes
Milk,2026-12-11,39,yes
Milk,2026-12-12,42,yes
Milk,2026-12-13,42,yes
Milk,2026-12-14,41,yes
Milk,2026-12-15,41,yes
Milk,2026-12-16,41,yes
Milk,2026-12-17,38,yes
Milk,2026-12-18,37,yes
Milk,2026-12-19,39,yes
Milk,2026-12-20,42,yes
Milk,2026-12-21,45,yes
Milk,2026-12-22,43,yes
Milk,2026-12-23,43,yes
Milk,2026-12-24,42,yes
Milk,2026-12-25,42,yes
Milk,2026-12-26,41,yes
Milk,2026-12-27,42,yes
Milk,2026-12-28,45,yes
Milk,2026-12-29,39,yes
Milk,2026-12-30,38,yes
Milk,2026-12-31,46,yes
Olive oil,2026-10-09,0,yes
Olive oil,2026-10-10,1,yes
Olive oil,2026-10-11,1,yes
Olive oil,2026-10-12,1,yes
Olive oil,2026-10-13,0,yes
Olive oil,2026-10-14,2,yes
Olive oil,2026-10-15,0,yes
Olive oil,2026-10-16,5,yes
Olive oil,2026-10-17,3,yes
Olive oil,2026-10-18,1,yes
Olive oil,2026-10-19,1,yes
Olive oil,2026-10-20,1,yes
Olive oil,2026-10-21,2,yes
Olive oil,2026-10-22,0,yes
Olive oil,2026-10-23,1,yes
Olive oil,2026-10-24,0,yes
Olive oil,2026-10-25,3,yes
Olive oil,2026-10-26,2,yes
Olive oil,2026-10-27,2,yes
Olive oil,2026-10-28,4,yes
Olive oil,2026-10-29,1,yes
Olive oil,2026-10-30,1,yes
Olive oil,2026-10-31,2,yes
Olive oil,2026-11-01,0,yes
Olive oil,2026-11-02,2,yes
Olive oil,2026-11-03,3,yes
Olive oil,2026-11-04,1,yes
Olive oil,2026-11-05,0,yes
Olive oil,2026-11-06,2,yes
Olive oil,2026-11-07,1,yes
Olive oil,2026-11-08,3,yes
Olive oil,2026-11-09,3,yes
Olive oil,2026-11-10,3,yes
Olive oil,2026-11-11,1,yes
Olive oil,2026-11-12,1,yes
Olive oil,2026-11-13,1,yes
Olive oil,2026-11-14,3,yes
Olive oil,2026-11-15,3,yes
Olive oil,2026-11-16,1,yes
Olive oil,2026-11-17,2,yes
Olive oil,2026-11-18,0,no
Olive oil,2026-11-19,0,no
Olive oil,2026-11-20,0,no
Olive oil,2026-11-21,0,no
Olive oil,2026-11-22,0,no
Olive oil,2026-11-23,0,no
Olive oil,2026-11-24,0,no
Olive oil,2026-11-25,4,yes
Olive oil,2026-11-26,1,yes
Olive oil,2026-11-27,0,yes
Olive oil,2026-11-28,0,yes
Olive oil,2026-11-29,3,yes
Olive oil,2026-11-30,3,yes
Olive oil,2026-12-01,3,yes
Olive oil,2026-12-02,1,yes
Olive oil,2026-12-03,3,yes
Olive oil,2026-12-04,1,yes
Olive oil,2026-12-05,3,yes
Olive oil,2026-12-06,4,yes
Olive oil,2026-12-07,1,yes
Olive oil,2026-12-08,0,yes
Olive oil,2026-12-09,1,yes
Olive oil,2026-12-10,2,yes
Olive oil,2026-12-11,1,yes
Olive oil,2026-12-12,1,yes
Olive oil,2026-12-13,2,yes
Olive oil,2026-12-14,2,yes
Olive oil,2026-12-15,4,yes
Olive oil,2026-12-16,0,yes
Olive oil,2026-12-17,1,yes
Olive oil,2026-12-18,1,yes
Olive oil,2026-12-19,2,yes
Olive oil,2026-12-20,1,yes
Olive oil,2026-12-21,3,yes
Olive oil,2026-12-22,0,yes
Olive oil,2026-12-23,1,yes
Olive oil,2026-12-24,0,yes
Olive oil,2026-12-25,1,yes
Olive oil,2026-12-26,1,yes
Olive oil,2026-12-27,0,yes
Olive oil,2026-12-28,2,yes
Olive oil,2026-12-29,0,yes
Olive oil,2026-12-30,1,yes
Olive oil,2026-12-31,4,yes
Party candles,2026-10-09,0,yes
Party candles,2026-10-10,0,yes
Party candles,2026-10-11,0,yes
Party candles,2026-10-12,0,yes
Party candles,2026-10-13,0,yes
Party candles,2026-10-14,0,yes
Party candles,2026-10-15,0,yes
Party candles,2026-10-16,0,yes
Party candles,2026-10-17,0,yes
Party candles,2026-10-18,0,yes
Party candles,2026-10-19,0,yes
Party candles,2026-10-20,0,yes
Party candles,2026-10-21,0,yes
Party candles,2026-10-22,0,yes
Party candles,2026-10-23,0,yes
Party candles,2026-10-24,0,yes
Party candles,2026-10-25,0,yes
Party candles,2026-10-26,0,yes
Party candles,2026-10-27,0,yes
Party candles,2026-10-28,0,yes
Party candles,2026-10-29,0,yes
Party candles,2026-10-30,0,yes
Party candles,2026-10-31,0,yes
Party candles,2026-11-01,7,yes
Party candles,2026-11-02,0,yes
Party candles,2026-11-03,0,yes
Party candles,2026-11-04,0,yes
Party candles,2026-11-05,0,yes
Party candles,2026-11-06,0,yes
Party candles,2026-11-07,0,yes
Party candles,2026-11-08,0,yes
Party candles,2026-11-09,0,yes
Party candles,2026-11-10,0,yes
Party candles,2026-11-11,0,yes
Party candles,2026-11-12,0,yes
Party candles,2026-11-13,0,yes
Party candles,2026-11-14,0,yes
Party candles,2026-11-15,0,yes
Party candles,2026-11-16,0,yes
Party candles,2026-11-17,0,yes
Party candles,2026-11-18,0,yes
Party candles,2026-11-19,0,yes
Party candles,2026-11-20,10,yes
Party candles,2026-11-21,0,yes
Party candles,2026-11-22,0,yes
Party candles,2026-11-23,0,yes
Party candles,2026-11-24,0,yes
Party candles,2026-11-25,0,yes
Party candles,2026-11-26,0,yes
Party candles,2026-11-27,0,yes
Party candles,2026-11-28,0,yes
Party candles,2026-11-29,0,yes
Party candles,2026-11-30,9,yes
Party candles,2026-12-01,0,yes
Party candles,2026-12-02,0,yes
Party candles,2026-12-03,0,yes
Party candles,2026-12-04,0,yes
Party candles,2026-12-05,0,yes
Party candles,2026-12-06,0,yes
Party candles,2026-12-07,0,yes
Party candles,2026-12-08,0,yes
Party candles,2026-12-09,0,yes
Party candles,2026-12-10,0,yes
Party candles,2026-12-11,0,yes
Party candles,2026-12-12,0,yes
Party candles,2026-12-13,0,yes
Party candles,2026-12-14,0,yes
Party candles,2026-12-15,0,yes
Party candles,2026-12-16,0,yes
Party candles,2026-12-17,0,yes
Party candles,2026-12-18,0,yes
Party candles,2026-12-19,4,yes
Party candles,2026-12-20,0,yes
Party candles,2026-12-21,0,yes
Party candles,2026-12-22,0,yes
Party candles,2026-12-23,0,yes
Party candles,2026-12-24,0,yes
Party candles,2026-12-25,0,yes
Party candles,2026-12-26,0,yes
Party candles,2026-12-27,0,yes
Party candles,2026-12-28,0,yes
Party candles,2026-12-29,0,yes
Party candles,2026-12-30,0,yes
Party candles,2026-12-31,0,yes
