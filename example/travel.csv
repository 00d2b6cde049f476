from,to,minutes
Home,Alvarez,90
Home,Creek,40
Creek,Baker,50
Home,Baker,70
Alvarez,Chen,75
Home,Chen,130
Chen,Ridge,45
Ridge,Dunn,60
Home,Dunn,200
