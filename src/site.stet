// Tries a transformer's load on any ratings, with cars added.
import ./charging { CarCount, Charger, Timetable, energy_per_car, most_cars }
import ./findings { loading }
import ./load { Load }
import ./overload { Slot, margin_for }
import ./ratings { PowerFactor, Seasons, capacity }
import ./runs { has_long_run }
import ./transformer { Transformer }

// The cars charge through the whole timetable, but `slots` only cover the transformer's own
// readings, from the interval `first`. Just their loads are used.
pub type Site {
  timetable: read Timetable,
  slots: [Slot],
  first: Int,
  power_factor: PowerFactor,
  charger: Charger,
  is_measured_only: Bool = false,
}

pub fn Site.of(transformer: Transformer, timetable: Timetable, charger: Charger) -> Site {
  Site {
    timetable,
    slots: transformer.slots,
    first: (transformer.grid.start - timetable.grid.start) / timetable.grid.step,
    power_factor: transformer.power_factor,
    charger,
  }
}

pub fn Site.without_estimates(self) -> Site { Site { ..self, is_measured_only: true } }

// This is worked out on demand, as a search for an overload skips most of the intervals.
fn Site.slot(self, index: Size, seasons: Seasons, cars: CarCount) -> Slot {
  entry = @timetable.entries[index]
  step = @timetable.grid.step
  homes = @slots.get(index - @first)?.load else Load {}
  net = if @is_measured_only { homes.measured } else { homes.net }
  added = if entry.is_charging { cars * energy_per_car(@charger, step) } else { 0 }
  Slot {
    load: Load { net: net + added, measured: homes.measured + added },
    capacity: capacity(seasons.rating_on(entry.date), @power_factor, step),
    margin: margin_for(step),
  }
}

// Cars only move a load one way, so an interval that's within its rating with `fewest` and with
// `most` is within it with any number between. If they're the same number, the answer is exact.
fn Site.may_be_overloaded(self, seasons: Seasons, fewest: CarCount, most: CarCount) -> Bool {
  has_long_run(@timetable.entries.size, @timetable.min_slots, index => {
    @slot(index, seasons, most).is_over() or @slot(index, seasons, fewest).is_over()
  })
}

// Returns the first number of cars from `fewest` to `most` that brings an overload. More cars may
// soak up an export and clear one, so the lower half has to be ruled out before the upper.
fn Site.first_overload(self, seasons: Seasons, fewest: CarCount, most: CarCount) -> CarCount? {
  require fewest <= most

  if not @may_be_overloaded(seasons, fewest, most) { return none }
  if fewest == most { return fewest }
  middle = (fewest + most) / 2
  @first_overload(seasons, fewest, middle) else @first_overload(seasons, middle + 1, most)
}

pub fn Site.has_room(self, seasons: Seasons, cars: CarCount) -> Bool {
  @first_overload(seasons, 0, cars) is none
}

// Returns how many cars can be added, or none if it's overloaded without any.
pub fn Site.room(self, seasons: Seasons) -> CarCount? {
  too_many = @first_overload(seasons, 0, most_cars) else return most_cars
  if too_many == 0 { none } else { too_many - 1 }
}

// In millionths of the rating, with no cars or with `cars`, whichever is higher.
pub fn Site.peak_loading(self, seasons: Seasons, cars: CarCount) -> i128 {
  var peak: i128 = 0
  for index in 0..@timetable.entries.size {
    peak = max(peak, loading(@slot(index, seasons, 0)))
    peak = max(peak, loading(@slot(index, seasons, cars)))
  }

  peak
}
