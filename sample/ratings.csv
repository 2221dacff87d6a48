transformer,season_start,kva
T-ELM,05-01,15
T-ELM,11-01,19.5
T-OAK,05-01,15
T-OAK,11-01,19.5
T-ASH,05-01,15
T-ASH,11-01,19.5
