yard,first_day,last_day
Creek,2027-02-01,2027-03-25
