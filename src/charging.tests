import ./helpers { between, settings_of, wh }

// Has a # for each interval in which the cars charge.
fn marks(start: Str, end: Str, hours: Str, step: Step = 3600, sustain_seconds: Int = 60) -> Text {
  settings = settings_of(step, sustain_seconds)
  timetable = Timetable.of(between(start, end), ChargingHours.read(hours), settings)
  timetable.entries.map(entry => if entry.is_charging { "#" } else { "." }).join("")
}

test "hours are two different times of day" {
  text = each("23:00-07:00", "00:00-23:59", "09:05-00:00")
  expect ChargingHours.read(text)?.text() == text
  expect ChargingHours.read(
    each("07:00-07:00", "23:00", "7:00-9:00", "23:00-24:00", "01:00:30-02:00", "")
  ) is none
}

test "an interval charges if it starts from the first time and before the second" {
  expect marks("2026-07-14 17:00", "2026-07-14 22:00", "18:00-20:00") == ".##.."
  expect marks("2026-07-14 17:00", "2026-07-14 22:00", "18:01-20:01") == "..##."
  expect marks("2026-07-14 22:00", "2026-07-15 03:00", "23:00-01:00") == ".##.."
  expect marks("2026-07-14 22:00", "2026-07-15 03:00", "23:00-00:00") == ".#..."
}

test "an interval that only overlaps the period counts whole" {
  expect marks("2026-07-14 17:59", "2026-07-14 19:01", "17:00-20:00", sustain_seconds: 10_800)
    == "###"
}

test "charging follows the clocks as they change" {
  expect marks("2026-11-01 00:00", "2026-11-01 03:00", "01:00-01:30", step: 1800) == "..#.#..."
  expect marks("2026-03-08 00:00", "2026-03-08 05:00", "01:00-03:00") == ".#.."
}

test "the cars have to charge for long enough to cause an overload, without a break" {
  expect marks("2026-07-14", "2026-07-17", "18:00-20:00", sustain_seconds: 7200).count("#") == 6
  expect marks("2026-07-14", "2026-07-17", "18:00-20:00", sustain_seconds: 7260) fails BadInput {
    ..,
  }

  expect marks("2026-07-14", "2026-07-17", "18:10-18:50") fails BadInput { .. }
}

test "7.2 kW is 1.8 kWh in a quarter of an hour" { expect energy_per_car(7.2, 900) == wh(1800) }
