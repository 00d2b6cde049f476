yard,hives
Home,400
Creek,120
Ridge,0
