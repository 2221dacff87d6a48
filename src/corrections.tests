import ./helpers { between, history_of, hourly, wh }

fn evening(kwh: [Int]) -> List<Reading> { hourly("2026-07-14 18:00", kwh) }

fn estimated(readings: [Reading]) -> List<Reading> {
  readings.map(reading => Reading { ..reading, is_estimated: true })
}

fn corrected(readings: List<Reading>, corrections: List<Reading>) -> (List<Reading>, Outcome) {
  var history = history_of(readings)
  outcome = correct(edit history, history_of(corrections))
  (history.readings, outcome)
}

test "a correction takes its reading's place, and is counted only if it differs" {
  expect corrected(evening([1, 2, 3]), evening([1, -5]))
    == (evening([1, -5, 3]), Outcome { replaced: 1 })
}

test "an estimate is replaced by another, or by a measurement even of the same energy" {
  correction = each(estimated(evening([2])), evening([1]))
  expect corrected(estimated(evening([1])), correction) == (correction, Outcome { replaced: 1 })
}

test "late readings are added before, between and after the others, and aren't counted" {
  all = evening([1, 2, 3, 4]) + estimated(hourly("2026-07-14 22:00", [5]))
  expect corrected([all[1], all[3]], [all[0], all[2], all[4]]) == (all, Outcome {})
}

test "a correction that overlaps a reading without matching it is left out" {
  (start, end) = each(
    ("17:00", "18:01"),
    ("18:00", "18:30"),
    ("18:30", "19:00"),
    ("18:30", "19:30"),
    ("18:00", "20:00"),
    ("17:00", "21:00"),
    ("19:59", "21:00"),
  )
  correction = Reading { span: between("2026-07-14 {start}", "2026-07-14 {end}"), energy: wh(9) }
  expect corrected(evening([1, 2]), [correction])
    == (evening([1, 2]), Outcome { left_out: [LeftOut { correction, obstacle: :mismatch }] })
}

test "an estimate doesn't replace a measured reading, even of the same energy" {
  correction = estimated(evening([each(0, 1, 2)]))[0]
  expect corrected(evening([1]), [correction])
    == (evening([1]), Outcome { left_out: [LeftOut { correction, obstacle: :measured }] })
}

fn meters_of(kwh_by_meter: [(Text, Int)]) -> Meters {
  histories = Map.of(kwh_by_meter, ((meter, kwh)) => (meter, history_of(evening([kwh]))))
  Meters { histories, repeats: 0 }
}

test "a correction goes to its own meter, even a new one" {
  var meters = meters_of([("A", 1), ("B", 2)])
  outcomes = apply(edit meters, meters_of([("C", 3), ("B", 4)]))
  expect meters == meters_of([("A", 1), ("B", 4), ("C", 3)])
  expect outcomes == Map.of_pairs([("C", Outcome {}), ("B", Outcome { replaced: 1 })])
}
