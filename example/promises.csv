part,issued,week,total
BRACKET,2027-01-04,2027-W02,1900
BRACKET,2027-01-04,2027-W03,2400
CLIP,2027-01-04,2027-W01,3000
CLIP,2027-01-04,2027-W02,4000
HINGE,2027-01-04,2027-W02,600
