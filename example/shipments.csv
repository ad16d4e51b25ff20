part,shipment,date,total
BRACKET,B-101,2026-09-21,1000
BRACKET,B-102,2026-12-14,500
BRACKET,B-103,2027-01-04,1000
BRACKET,B-104,2027-01-07,1400
CLIP,C-201,2026-12-15,2000
CLIP,C-202,2027-01-07,3000
HINGE,H-301,2026-09-14,300
HINGE,H-302,2026-12-21,300
