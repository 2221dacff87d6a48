// The cars that a plan adds, and the intervals in which they charge.
import time { Date, TimeOfDay }
import zone { LocalTime }
import ./calendar
import ./input { BadInput }
import ./period { grid_over }
import ./reading { energy_per_kwh }
import ./runs { long_runs }
import ./settings { Settings }
import ./span { Grid, Instant, Span, Step }

pub const most_cars = 99
pub type CarCount = Int where 0 <= it <= most_cars, "must be from 0 to 99"

// A unit of this type is a watt.
pub type ExactKw = Decimal(3)
pub type Charger = ExactKw where 1 <= it <= 1000, "must be from 1 to 1,000"

// From one time on the clock up to another, which may be on the next day.
pub data ChargingHours { from: TimeOfDay, until: TimeOfDay } where from != until

pub ChargingHours is Shown {
  fn text(self) -> Text { "{clock_text(@from)}-{clock_text(@until)}" }
}

pub ChargingHours is FromText {
  misfit = "must be two different times, such as 23:00-07:00"

  fn read(text: Str) -> ChargingHours? {
    (first, some(second)) = text.cut('-') else return none
    from = try read_clock(first)
    until = try read_clock(second)
    if from == until { none } else { ChargingHours { from, until } }
  }
}

fn clock_text(time: TimeOfDay) -> Text { "{time.hour.zero_pad(2)}:{time.minute.zero_pad(2)}" }

fn read_clock(text: Str) -> TimeOfDay? {
  if text.size == "HH:MM".size { TimeOfDay.parse(text) } else { none }
}

// Going forward round the clock.
spec fn ms_between(earlier: TimeOfDay, later: TimeOfDay) -> Int {
  (later.ms_since_midnight() - earlier.ms_since_midnight()).floor_mod(86_400_000)
}

fn ChargingHours.include(self, time: TimeOfDay) -> Bool {
  claim result == (ms_between(@from, time) < ms_between(@from, @until))

  if @from < @until { @from <= time and time < @until } else { @from <= time or time < @until }
}

// With no `hours`, they charge all day.
pub data Cars { count: CarCount, charger: Charger, hours: ChargingHours? }

// What one car draws in an interval.
pub fn energy_per_car(charger: Charger, step: Step) -> Size {
  // Nothing is rounded. Both sides are in milliwatt-seconds.
  claim result * 60 == charger.units * 1000 * step

  charger.units * (energy_per_kwh / 1000 / 60) * (step / 60)
}

// One interval's date, which sets its ratings, and whether the cars charge in it.
pub data Entry { date: Date, is_charging: Bool }

// Every interval that overlaps the period. An overload takes `min_slots` of them.
pub type Timetable {
  pub readonly grid: Grid,
  pub readonly entries: List<Entry>,
  pub readonly min_slots: Int,
} where min_slots >= 1

fn entry_at(start: LocalTime, hours: ChargingHours?) -> Entry {
  Entry { date: start.date, is_charging: hours?.include(start.time) else true }
}

// It has just the intervals that overlap the period, each with the date and the time at its start.
pub spec fn is_timetable_of(
  timetable: Timetable,
  period: Span,
  hours: ChargingHours?,
  settings: Settings,
) -> Bool {
  grid = timetable.grid
  end = grid.start + timetable.entries.size * grid.step
  grid.step == settings.step
    and grid.start <= period.start < grid.start + grid.step
    and end - grid.step < period.end <= end
    and timetable.min_slots == settings.sustain_seconds.ceil_div(grid.step)
    and every i, entry in timetable.entries {
      Instant.of(grid.start + i * grid.step) is some(start)
        and if calendar.clock_at(start, settings.local) returns clock {
          entry.date == clock.date
            and entry.is_charging
              == if hours is some(own) {
                ms_between(own.from, clock.time) < ms_between(own.from, own.until)
              } else {
                true
              }
        }
    }
}

spec fn keeps_charging(entries: [Entry], first: Int, count: Int) -> Bool {
  0 <= first
    and first + count <= entries.size
    and every i in first..first + count { entries[i].is_charging }
}

pub fn Timetable.of(period: Span, hours: ChargingHours?, settings: Settings) -> Timetable {
  claim if succeeds { is_timetable_of(result, period, hours, settings) }

  // There's always a stretch in which enough cars would bring an overload.
  claim if succeeds {
    any first in 0..result.entries.size { keeps_charging(result.entries, first, result.min_slots) }
  }

  grid = grid_over(period, settings)
  min_slots = settings.min_slots()
  entries = List.filled_by(grid.count, index => {
    entry_at(calendar.clock_at(grid.edge(index), settings.local), hours)
  })

  long_enough = long_runs(entries.map(entry => entry.is_charging), min_slots)
  if long_enough.is_empty() {
    fail BadInput {
      message: "--charging: the period has no unbroken run of charging as long as --sustain,"
        + " so any number of cars would seem to fit",
    }
  }

  prove keeps_charging(entries, long_enough[0].first, min_slots)
  Timetable { grid, entries, min_slots }
}
