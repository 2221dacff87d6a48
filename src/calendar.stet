// Converts between instants and the clocks and dates of the service area.
import time { Date }
import zone { LocalTime, Zone }
import ./span { Grid, Instant, Step }

pub table BadTime | message: Str {
  malformed       | "isn't a date or a time, such as 2026-07-14 or 2026-07-14T18:30-05:00"
  fractional      | "isn't a whole second"
  ambiguous       | "happens twice, as the clocks go back, so it needs its offset from UTC"
  skipped         | "never happens, as the clocks go forward"
}

// Reads an ISO 8601 time. One with no offset is local, and a bare date is the start of that day.
pub fn read_instant(text: Str, local: Zone) -> Instant {
  if Date.parse(text) is some(date) { return start_of_day(date, local) }
  parsed = zone.parse_iso8601(text) else fail BadTime.malformed
  moment = match parsed.moment_in(local) {
    :unique(moment) => moment
    :ambiguous(_, _) => fail BadTime.ambiguous
    :skipped(_, _) => fail BadTime.skipped
  }

  if moment != Moment.from_seconds(moment.seconds()) { fail BadTime.fractional }
  moment.seconds()
}

pub fn start_of_day(date: Date, local: Zone) -> Instant { local.start_of_day(date).seconds() }

pub fn clock_at(instant: Instant, local: Zone) -> LocalTime {
  local.to_local(Moment.from_seconds(instant))
}

pub fn date_at(instant: Instant, local: Zone) -> Date { clock_at(instant, local).date }

// By the local clock, the instant is a whole number of steps past the hour.
spec fn is_on_the_clock(instant: Int, step: Step, local: Zone) -> Bool {
  if Instant.of(instant) is some(seconds) and Moment.checked_from_seconds(seconds) is some(moment) {
    (instant + local.offset_at(moment).seconds) % step == 0
  }
}

pub spec fn keeps_to_the_clock(grid: Grid, local: Zone) -> Bool {
  every index in 0..grid.count {
    is_on_the_clock(grid.start + index * grid.step, grid.step, local)
  }
}

// Returns the start of the first interval that isn't a whole number of steps past the hour.
pub fn first_off_the_clock(grid: Grid, local: Zone) -> Instant? {
  claim (result is none) == keeps_to_the_clock(grid, local)

  var index = 0
  while index < grid.count {
    invariant index >= 0 and every earlier in 0..index {
      is_on_the_clock(grid.start + earlier * grid.step, grid.step, local)
    }

    start = grid.edge(index)
    moment = Moment.from_seconds(start)
    if (start + local.offset_at(moment).seconds) % grid.step != 0 { return start }

    // The intervals that follow are on the clock too, until it's next changed.
    change = try local.next_change(moment)
    index = (change.seconds() - grid.start).ceil_div(grid.step)
  }

  none
}

fn is_weekend(date: Date) -> Bool { date.weekday() >= 6 }

// Says whether the instant's day and the one `days` later are both weekdays, or both weekends.
pub fn is_similar_day(instant: Instant, days: Int, local: Zone) -> Bool {
  today = date_at(instant, local)
  today.plus_days(days) is some(other) and is_weekend(other) == is_weekend(today)
}

// Returns the first instant when the clocks show the same time, `days` later, or none if they skip
// that time.
pub fn same_clock_time(instant: Instant, days: Int, local: Zone) -> Instant? {
  clock = clock_at(instant, local)
  date = try clock.date.plus_days(days)
  match local.to_moment(LocalTime { date, time: clock.time }) {
    :unique(moment) | :ambiguous(moment, _) => moment.seconds()
    :skipped(_, _) => none
  }
}

// Returns the local time, for people to read.
pub fn local_text(instant: Instant, local: Zone) -> Text {
  local.format("%F %H:%M", Moment.from_seconds(instant))
}

// Returns the time with its offset, which names one instant even when the clocks go back.
pub fn exact_text(instant: Instant, local: Zone) -> Text {
  local.format("%FT%T%:z", Moment.from_seconds(instant))
}
