size,season_start,kva
15,05-01,15
15,11-01,19.5
25,05-01,25
25,11-01,32.5
37.5,05-01,37.5
37.5,11-01,48.75
50,05-01,50
50,11-01,65
