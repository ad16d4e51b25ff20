part,issued,date,total
BRACKET,2026-12-28,2027-01-07,1900
BRACKET,2026-12-28,2027-01-12,2200
BRACKET,2026-12-28,2027-01-14,2300
BRACKET,2026-12-28,2027-01-19,2900
BRACKET,2026-12-28,2027-01-22,3300
BRACKET,2027-01-08,2027-01-12,700
BRACKET,2027-01-08,2027-01-14,900
BRACKET,2027-01-08,2027-01-19,1500
BRACKET,2027-01-08,2027-01-22,1800
CLIP,2027-01-08,2027-01-08,0
CLIP,2027-01-08,2027-01-12,1000
CLIP,2027-01-08,2027-01-18,1800
HINGE,2027-01-08,2027-01-08,0
HINGE,2027-01-08,2027-01-18,330
