from,dusk,dawn
2027-02-01,18:30,06:30
2027-03-13,19:00,05:30
2027-03-14,20:00,06:00
