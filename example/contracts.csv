contract,orchard,first_day,last_day,hives,priority
Almonds,Alvarez,2027-02-12,2027-03-08,360,1
Plums,Baker,2027-02-26,2027-03-14,150,2
Cherries,Chen,2027-03-12,2027-03-30,240,1
Apples,Dunn,2027-04-14,2027-04-28,200,2
