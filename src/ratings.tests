import ./helpers { wh }

fn ratings_of(rows: Str) -> Ratings {
  var ratings = Ratings()
  for row in csv.decode<Row>("transformer,season_start,kva\n{rows}", ',') { ratings.add(row) }
  ratings
}

fn rating_on(rows: Str, date: Str) -> Rating? {
  ratings_of(rows).by_transformer.get("T")?.rating_on(try Date.parse(date))
}

test "a season runs to the start of the next, and winter runs over the new year" {
  rows = "T,11-01,32\nU,07-01,99\nT,05-01,25"
  expect rating_on(rows, each("2026-05-01", "2026-07-02", "2026-10-31")) == 25
  expect rating_on(rows, each("2026-11-01", "2027-01-01", "2028-02-29", "2026-04-30")) == 32
}

test "a single season lasts all year" {
  expect rating_on("T,06-01,37.5", each("2026-01-01", "2026-12-31")) == 37.5
}

test "a season needs a real day of its own, and a rating" {
  expect ratings_of(each("T,02-30,25", "T,June,25", "T,06-01,25\nT,06-01,30")) fails BadInput { .. }
  expect ratings_of("T,06-01,0") fails csv.RecordError { column: "kva", .. }
}

test "25 kVA at a power factor of 0.8 is 5 kWh in a quarter of an hour" {
  expect capacity(25, 0.8, 900) == wh(5000)
}
