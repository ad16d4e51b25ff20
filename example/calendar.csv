day,working
2027-01-01,no
2027-01-22,no
