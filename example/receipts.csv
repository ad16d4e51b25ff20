part,shipment,date,total
BRACKET,B-101,2026-09-24,1000
BRACKET,B-102,2026-12-17,1500
BRACKET,B-103,2027-01-07,480
CLIP,C-201,2026-12-18,2000
HINGE,H-301,2026-09-17,300
HINGE,H-302,2026-12-24,550
