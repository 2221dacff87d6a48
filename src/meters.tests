import ./helpers { at, chicago, wh }

fn meters_of(rows: Str) -> Meters {
  var inbox = Inbox()
  for row in csv.decode<Row>("meter,start,minutes,import_kwh,export_kwh,quality\n{rows}", ',') {
    inbox.add(row, chicago())
  }

  inbox.finish(chicago())
}

fn history(rows: Str) -> List<Reading> { meters_of(rows).histories.get("A")?.readings else [] }

test "exports are netted against imports" {
  readings = history("A,2026-07-14 12:00,60,0.25,1.5,\nA,2026-07-14 13:00,60,0.000001,,")
  expect readings.map(reading => reading.energy) == [wh(-1250), wh(1) / 1000]
}

test "rows may come in any order, and an exact repeat counts once" {
  meters = meters_of("""
    A,2026-07-14 13:00,30,2,,
    B,2026-07-14 13:00,60,9,,
    A,2026-07-14 12:00,60,1,,
    A,2026-07-14T18:00Z,30,2.0,0,actual
    """)
  expect meters.histories.get("A")?.readings.map(reading => reading.energy) == [wh(1000), wh(2000)]
  expect meters.repeats == 1
  expect meters.period() == Span { start: at("2026-07-14 12:00"), end: at("2026-07-14 14:00") }
}

test "readings that disagree about the same time are refused" {
  other = each("12:00,60,2,,", "12:59,60,1,,", "12:15,15,1,,", "12:00,60,1,,estimated")
  expect meters_of("A,2026-07-14 12:00,60,1,,\nA,2026-07-14 {other}") fails BadInput { .. }
}

test "a blank reading is a gap, and not a zero" {
  expect history("A,2026-07-14 12:00,60,,,\nA,2026-07-14 13:00,60,,0,").is_empty()
  expect history("A,2026-07-14 12:00,60,,3,") fails BadInput { .. }
}

test "the utility's own estimates, and readings of over an hour, count as estimated" {
  readings = history("""
    A,2026-07-14 12:00,60,1,,actual
    A,2026-07-14 13:00,60,1,,estimated
    A,2026-07-14 14:00,61,1,,actual
    """)
  expect readings.map(reading => reading.is_estimated) == [false, true, true]
}

test "placeholders are refused" {
  expect history("A,9999-12-31,60,1,,") fails BadInput { .. }
  expect history("A,2026-07-14,60,-9999,,") fails csv.RecordError { column: "import_kwh", .. }
  expect history("A,2026-07-14,0,1,,") fails csv.RecordError { column: "minutes", .. }
}
