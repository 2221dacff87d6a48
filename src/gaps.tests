import tzdata
import ./helpers { at, between, chicago, history_of, hourly, wh }

// July 15, 2026 is a Wednesday. The gap is from 18:00 to 20:00.
fn around_gap(date: Str = "2026-07-15") -> List<Reading> {
  hourly("{date} 17:00", [50]) + hourly("{date} 20:00", [50])
}

fn evening(date: Str, kwh: [Int]) -> List<Reading> { hourly("{date} 18:00", kwh) }

fn estimates_for(take readings: List<Reading>, max_seconds: Int = 7200) -> List<Reading> {
  estimate_gaps(
    history_of(readings),
    max_seconds,
    Grid { start: 0, step: 3600, count: 0 },
    chicago(),
  )
}

fn estimated_wh(take readings: List<Reading>) -> List<Int> {
  estimates_for(readings).map(estimate => estimate.energy / wh(1))
}

test "a gap gets the mean of similar days, hour by hour" {
  readings = around_gap() + evening("2026-07-14", [2, -3]) + evening("2026-07-16", [5, 0])
  expect estimated_wh(readings) == [3500, -1500]
}

test "a gap that's a second too long is left open" {
  expect estimates_for(around_gap() + evening("2026-07-14", [2, 2]), 7199).is_empty()
}

test "weekdays and weekends don't stand in for each other" {
  others = evening("2026-07-12", [9, 9]) + evening("2026-07-17", [1, 1])
  expect estimated_wh(around_gap() + others) == [1000, 1000]
  expect estimated_wh(around_gap("2026-07-18") + others) == [9000, 9000]
}

test "only the four nearest days count, and the earlier wins a tie" {
  near = ["14", "16", "17"].flat_map(day => evening("2026-07-{day}", [1, 1]))
  tied = evening("2026-07-10", [5, 5]) + evening("2026-07-20", [99, 99])
  expect estimated_wh(around_gap() + near + tied) == [2000, 2000]
}

test "a day more than two weeks away isn't similar" {
  expect estimated_wh(around_gap() + evening("2026-07-29", [1, 1])) == [1000, 1000]
  expect estimated_wh(around_gap() + evening("2026-07-30", [1, 1])).is_empty()
}

test "a day that's incomplete or itself estimated isn't used" {
  var estimated = evening("2026-07-14", [1, 1])
  estimated[1].is_estimated = true
  expect estimated_wh(around_gap() + estimated + evening("2026-07-16", [1])).is_empty()
}

test "days are matched by the local clock when the clocks change" {
  expect estimated_wh(around_gap("2026-03-09") + hourly("2026-03-06 17:00", [1, 2, 3, 4]))
    == [2000, 3000]
}

test "a gap that's out of step with the grid is filled exactly" {
  readings = hourly("2026-07-15 17:30", [1]) + hourly("2026-07-15 19:15", [1])
  expect estimates_for(readings + evening("2026-07-14", [2, 8])) == [
    Reading {
      span: between("2026-07-15 18:30", "2026-07-15 19:00"),
      energy: wh(1000),
      is_estimated: true,
    },
    Reading {
      span: between("2026-07-15 19:00", "2026-07-15 19:15"),
      energy: wh(2000),
      is_estimated: true,
    },
  ]
}

// Each is a zone and a moment at which its clocks change.
const clock_changes: List<(Text, Text)> = [
  ("America/Chicago", "2026-03-08T08:00Z"),
  ("America/Chicago", "2026-11-01T07:00Z"),
  ("America/Santiago", "2026-04-05T03:00Z"),
  ("America/Santiago", "2026-09-06T04:00Z"),
  ("Australia/Lord_Howe", "2026-04-04T15:00Z"),
  ("Australia/Lord_Howe", "2026-10-03T15:30Z"),
]

type Change = Int where 0 <= it < 6
type HalfHours = Int where 1 <= it <= 8
type Days = Int where -1 <= it <= 1

test "a home that does the same every day is estimated exactly, as the clocks change" (
  which: Change,
  length: HalfHours,
  lead: HalfHours,
  days: Days,
) {
  (name, change) = clock_changes[which]
  local = tzdata.load(name) else panic("that's a zone")
  usual = List.filled_by(18 * 48, index => {
    start = at(change) + (index - 9 * 48) * 1800
    clock = local.to_local(Moment.from_seconds(start)).time
    Reading { span: Span { start, end: start + 1800 }, energy: wh(clock.hour * 60 + clock.minute) }
  })

  // The gap is on the night of the change, or on one that it could stand in for.
  first = (9 + days) * 48 - lead
  history = history_of(usual[..first] + usual[first + length..])
  grid = Grid { start: 0, step: 1800, count: 0 }
  expect estimate_gaps(history, 4 * 3600, grid, local)
    == usual[first..first + length].map(lost => Reading { ..lost, is_estimated: true })
}
