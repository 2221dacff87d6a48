import ./helpers { between, history_of, hourly, wh }

test "a home counts only while it's connected, and so do its estimates and gaps" {
  var readings = hourly("2026-07-14 12:00", [2, 4, 6, 8])
  readings[1].is_estimated = true
  stays = [
    between("2026-07-14 12:30", "2026-07-14 14:00"),
    between("2026-07-14 15:00", "2026-07-14 18:00"),
  ]
  home = Home.of("A", stays, history_of(readings))
  expect home.history.readings.map(part => part.energy) == [wh(1000), wh(4000), wh(8000)]
  expect home.coverage(between("2026-07-14", "2026-07-15"))
    == Coverage { connected: 16_200, estimated: 3600, missing: 7200 }
}
