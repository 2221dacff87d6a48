import csv
import ./connections
import ./helpers { chicago, history_of, hourly, settings_of, wh }
import ./ratings

// Each meter has hourly kilowatt-hours from noon.
fn meters_of(usage: [(Text, List<Int>)]) -> Meters {
  histories = Map.of(usage, ((meter, kwh)) => (meter, history_of(hourly("2026-07-14 12:00", kwh))))
  Meters { histories, repeats: 0 }
}

fn network_of(links: Str) -> Network {
  rows = csv.decode<connections.Row>("meter,transformer,from,until\n{links}", ',')
  Network.of(rows.map(row => row.connection(chicago())), chicago())
}

// T1 to T5 are rated for 10 kVA.
fn league_of(usage: [(Text, List<Int>)], links: Str) -> League {
  var rated = Ratings()
  for n in 1..=5 {
    rated.add(ratings.Row { transformer: "T{n}", season_start: "01-01", kva: 10 })
  }

  settings = Settings { ..settings_of(step: 900, sustain_seconds: 7200), max_gap_seconds: 14_400 }
  League.of(Sources {
    meters: meters_of(usage),
    network: network_of(links),
    ratings: rated,
    settings,
  })
}

test "long and deep overloads outrank a higher spike, and no data comes last" {
  league = league_of(
    [("A", [40, 0, 0, 0]), ("B", [13, 13, 0, 0]), ("C", [12, 12, 12, 12]), ("D", [0])],
    "A,T2,,\nB,T3,,\nC,T4,,\nD,T5,,\nE,T1,,",
  )
  expect league.standings.map(standing => "{standing.transformer} {standing.status().label}")
    == ["T4 confirmed", "T3 confirmed", "T2 none", "T5 none", "T1 no data"]
}

test "a reading is split between the transformers that its meter was on, and none" {
  league = league_of([("A", [60]), ("B", [-2])], "A,T1,,2026-07-14 12:15\nA,T2,2026-07-14 12:50,")
  expect league.standings.map(standing => standing.findings?.peak.energy)
    == [wh(15_000), wh(10_000)]
  expect league.strays
    == [Stray { meter: "A", energy: wh(35_000) }, Stray { meter: "B", energy: wh(-2000) }]
  expect (league.metered, league.supplied) == (wh(58_000), wh(25_000))
}

test "a transformer that's in use needs a rating, and a retired one doesn't" {
  expect league_of([("A", [1])], "A,T9,,") fails BadInput {
    message: "transformer T9 has meters but no rating",
  }

  expect league_of([("A", [1])], "A,T9,,2020-01-01\nA,T1,2020-01-01,").standings.size == 1
}

test "the check of each transformer's energy follows a meter there, away and back" {
  meters = meters_of([("A", [1, 2, 4, 8]), ("B", [16])])
  network = network_of("""
    A,T1,,2026-07-14 13:00
    A,T2,2026-07-14 13:00,2026-07-14 14:30
    A,T1,2026-07-14 15:00,
    B,T2,,
    C,T3,,
    """)
  expect metered_by_transformer(meters, network)
    == Map.of_pairs([("T1", wh(9000)), ("T2", wh(20_000))])
}
