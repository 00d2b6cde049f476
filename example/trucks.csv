truck,capacity,base,load_minutes,unload_minutes
Flatbed,240,Home,60,45
Isuzu,120,Home,30,30
