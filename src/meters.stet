// Gathers the rows of the readings files into a history for each meter.
import csv
import zone { Zone }
import ./calendar
import ./history { History }
import ./input { BadInput, Id, is_time_in }
import ./reading { Reading, Total, energy_per_kwh, total_energy }
import ./span { Span, is_within }

// A unit of this type is a milliwatt-hour.
pub type ExactKwh = Decimal(6)

// These ranges are far beyond any household. They catch placeholders such as -9999.
pub type MeteredKwh = ExactKwh where 0 <= it <= 100_000, "must be from 0 to 100,000"
pub type Minutes = Int where 1 <= it <= 366 * 24 * 60
const first_year = 1970
const last_year = 2099

// A longer reading says too little about when its energy was used to confirm an overload.
const longest_measured_minutes = 60

pub type Quality = actual | estimated

pub data Row {
  meter: Id,
  start: Text,
  minutes: Minutes,
  import_kwh: MeteredKwh?,
  export_kwh: MeteredKwh? = none,
  quality: Quality? = none,
}

pub Row is csv.Csv
pub const optional_columns = ["export_kwh", "quality"]

// The reading has the row's time and net energy. It counts as measured unless the row says that
// it's estimated, or it's for more than an hour.
spec fn is_reading_of(reading: Reading, row: Row, local: Zone) -> Bool {
  imported = row.import_kwh else return false
  exported = if row.export_kwh is some(kwh) { kwh.units } else { 0 }
  is_time_in(row.start, reading.span.start, local)
    and reading.span.end - reading.span.start == row.minutes * 60
    and reading.energy == (imported.units - exported) * 60
    and reading.is_estimated == (row.quality is some(:estimated) or row.minutes > 60)
}

// Returns none for a row that only marks a missing reading.
fn Row.reading(self, local: Zone) -> Reading? {
  claim if succeeds {
    if result is some(reading) { is_reading_of(reading, self, local) } else { @import_kwh is none }
  }

  start = input.read_time("start", @start, local)
  if not first_year <= calendar.date_at(start, local).year <= last_year {
    fail BadInput { message: "start: the year must be from {first_year} to {last_year}" }
  }

  exported = @export_kwh else 0
  if @import_kwh is none and exported > 0 {
    fail BadInput { message: "import_kwh: can't be blank in a row that has an export" }
  }

  imported = try @import_kwh
  Reading {
    span: Span { start, end: start + @minutes * 60 },
    energy: (imported.units - exported.units) * (energy_per_kwh / 1_000_000),
    is_estimated: @quality == :estimated or @minutes > longest_measured_minutes,
  }
}

// Each meter's readings, as they arrived.
pub type Inbox { by_meter: Map<Text, List<Reading>> = Map() }

spec fn arrived(inbox: Inbox, meter: Str) -> [Reading] {
  if inbox.by_meter.get(meter) is some(readings) { readings } else { [] }
}

pub fn Inbox.new() -> Inbox { Inbox {} }

pub fn Inbox.add(edit self, row: Row, local: Zone) {
  // A row's reading goes to its own meter, and nothing else changes.
  claim if succeeds and row.import_kwh is not none {
    own = arrived(self, row.meter)
    own.last() is some(added)
      and is_reading_of(added, row, local)
      and own == arrived(old self, row.meter) + [added]
  }

  claim every meter: Text {
    (meter == row.meter and row.import_kwh is not none)
      or arrived(self, meter) == arrived(old self, meter)
  }

  reading = row.reading(local) else return
  @by_meter.get_or_insert(row.meter, []).push(reading)
}

// `repeats` counts the rows that were dropped as exact copies of another.
pub data Meters { histories: Map<Text, History>, repeats: Int }

pub fn Inbox.finish(take self, local: Zone) -> Meters {
  // Each meter's history has just the readings that arrived for it.
  claim if succeeds {
    every meter, readings in (old self).by_meter {
      result.histories.get(meter) is some(history)
        and every reading in readings { history.readings.has(reading) }
    }
  }

  claim if succeeds {
    every meter, history in result.histories {
      every reading in history.readings { arrived(old self, meter).has(reading) }
    }
  }

  var histories = Map<Text, History>(), repeats = 0
  for meter, readings in take @by_meter {
    rows = readings.size
    history = History.of(readings) catch overlap {
      first = calendar.exact_text(overlap.first, local)
      second = calendar.exact_text(overlap.second, local)
      fail BadInput { message: "meter {meter} has readings that overlap, at {first} and {second}" }
    }

    repeats += rows - history.readings.size
    histories[meter] = history
  }

  Meters { histories, repeats }
}

// Returns the time from the first reading to the last, or none if there are no readings.
pub fn Meters.period(self) -> Span? {
  claim every _, history in @histories {
    every reading in history.readings { result is some(period) and is_within(reading.span, period) }
  }

  // It goes no further than they do.
  claim if result is some(period) {
    (any _, history in @histories { history.readings.first()?.span.start == period.start })
      and any _, history in @histories { history.readings.last()?.span.end == period.end }
  }

  var period: Span? = none
  for _, history in @histories {
    covered = history.extent() else continue
    period = covered.joined(period else covered)
  }

  period
}

pub fn Meters.energy(self) -> Total {
  var total: Total = 0
  for _, history in @histories { total += total_energy(history.readings) }
  total
}
