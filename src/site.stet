// Tries a transformer's load on any ratings, with cars added.
import ./charging { CarCount, Charger, Timetable, energy_per_car }
import ./findings { loading }
import ./load { Load }
import ./overload { Slot, margin_for }
import ./ratings { PowerFactor, Seasons, capacity }
import ./runs { has_long_run }
import ./transformer { Transformer }

// The cars charge through the whole timetable, but `slots` only cover the transformer's own
// readings, from the interval `first`. Just their loads are used.
pub type Site {
  timetable: read Timetable,
  slots: [Slot],
  first: Int,
  power_factor: PowerFactor,
  charger: Charger,
  is_measured_only: Bool = false,
}

pub fn Site.of(transformer: Transformer, timetable: Timetable, charger: Charger) -> Site {
  Site {
    timetable,
    slots: transformer.slots,
    first: (transformer.grid.start - timetable.grid.start) / timetable.grid.step,
    power_factor: transformer.power_factor,
    charger,
  }
}

pub fn Site.without_estimates(self) -> Site { Site { ..self, is_measured_only: true } }

// This is worked out on demand, as a search for an overload skips most of the intervals.
fn Site.slot(self, index: Size, seasons: Seasons, cars: CarCount) -> Slot {
  entry = @timetable.entries[index]
  step = @timetable.grid.step
  homes = @slots.get(index - @first)?.load else Load {}
  net = if @is_measured_only { homes.measured } else { homes.net }
  added = if entry.is_charging { cars * energy_per_car(@charger, step) } else { 0 }
  Slot {
    load: Load { net: net + added, measured: homes.measured + added },
    capacity: capacity(seasons.rating_on(entry.date), @power_factor, step),
    margin: margin_for(step),
  }
}

fn Site.is_overloaded(self, seasons: Seasons, cars: CarCount) -> Bool {
  has_long_run(@timetable.entries.size, @timetable.min_slots, index => {
    @slot(index, seasons, cars).is_over()
  })
}

// Returns how many cars can be added, up to `most`, or none if it's overloaded without any. Each
// number has to be tried, since more cars may soak up an export and clear an overload.
pub fn Site.room(self, seasons: Seasons, most: CarCount) -> CarCount? {
  if @is_overloaded(seasons, 0) { return none }
  for cars in 0..most {
    if @is_overloaded(seasons, cars + 1) { return cars }
  }

  most
}

// In millionths of the rating, with no cars or with `cars`, whichever is higher.
pub fn Site.peak_loading(self, seasons: Seasons, cars: CarCount) -> i128 {
  var peak: i128 = 0
  for index in 0..@timetable.entries.size {
    peak = max(peak, loading(@slot(index, seasons, 0)))
    peak = max(peak, loading(@slot(index, seasons, cars)))
  }

  peak
}
