meter,transformer,from,until
elm-12,T-ELM,2019-03-01,
elm-14,T-ELM,2019-03-01,
elm-16,T-ELM,2021-09-15,
oak-3,T-OAK,2016-05-01,
oak-5,T-OAK,2016-05-01,
oak-7,T-ASH,2016-05-01,2026-07-15
oak-7,T-OAK,2026-07-15,
ash-1,T-ASH,2023-02-01,
ash-2,T-ASH,2023-02-01,
