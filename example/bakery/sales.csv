item,date,sold,available
Butter,2026-12-04,7,yes
Butter,2026-12-05,9,yes
Butter,2026-12-08,5,yes
Butter,2026-12-09,6,yes
Butter,2026-12-10,6,yes
Butter,2026-12-11,8,yes
Butter,2026-12-12,10,yes
Butter,2026-12-15,4,yes
Butter,2026-12-16,6,yes
Butter,2026-12-17,5,yes
Butter,2026-12-18,7,yes
Butter,2026-12-19,9,yes
Butter,2026-12-22,5,yes
Butter,2026-12-23,6,yes
Butter,2026-12-24,6,yes
Butter,2026-12-25,8,yes
Butter,2026-12-26,10,yes
Butter,2026-12-29,4,yes
Butter,2026-12-30,6,yes
Butter,2026-12-31,5,yes
