rest_nights,max_moves,days_early,days_late
5,6,3,3
