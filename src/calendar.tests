import ./helpers { at, chicago }

test "one instant can be written in several ways" {
  text = each("2026-07-14", "2026-07-14 00:00", "2026-07-14T05:00:00Z", "2026-07-14T07:00+02:00")
  expect exact_text(read_instant(text, chicago()), chicago()) == "2026-07-14T00:00:00-05:00"
}

test "a time that isn't one whole second is refused" {
  expect read_instant("2026-11-01 01:30", chicago()) fails :ambiguous
  expect read_instant("2026-03-08 02:30", chicago()) fails :skipped
  expect read_instant("2026-07-14 02:30:00.5", chicago()) fails :fractional
  expect read_instant("7/14/2026", chicago()) fails :malformed
}

test "dates and clocks are local" {
  expect date_at(at("2026-07-15T01:00Z"), chicago()).text() == "2026-07-14"
  expect local_text(at("2026-07-15T01:00Z"), chicago()) == "2026-07-14 20:00"
}

test "the dates that databases use for 'always' can be read" {
  expect at("0001-01-01") < at("9999-12-31")
}
