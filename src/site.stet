// Tries a transformer's load on any ratings, with cars added.
import ./charging { CarCount, Charger, Entry, Timetable, energy_per_car, most_cars }
import ./findings { loading }
import ./load { Load }
import ./overload { Slot, find_overload_runs, margin_for, stays_over }
import ./ratings { PowerFactor, Seasons, capacity }
import ./transformer { Transformer }

// The cars charge through the whole timetable, but `slots` only cover the transformer's own
// readings, from the interval `first`. Just their loads are used.
pub type Site {
  timetable: read Timetable,
  slots: [Slot],
  first: Int,
  power_factor: PowerFactor,
  charger: Charger,
  is_measured_only: Bool = false,
}

// Each of the transformer's intervals is at its own time in the timetable.
pub spec fn is_site_of(
  site: Site,
  transformer: Transformer,
  timetable: Timetable,
  charger: Charger,
) -> Bool {
  identical(site.timetable, timetable)
    and site.slots == transformer.slots
    and transformer.grid.step == timetable.grid.step
    and transformer.grid.start == timetable.grid.start + site.first * timetable.grid.step
    and 0 <= site.first <= timetable.entries.size - site.slots.size
    and site.power_factor == transformer.power_factor
    and site.charger == charger
    and not site.is_measured_only
}

pub fn Site.of(transformer: Transformer, timetable: Timetable, charger: Charger) -> Site {
  claim is_site_of(result, transformer, timetable, charger)

  own = transformer.grid
  first = (own.start - timetable.grid.start) / own.step
  if own.step != timetable.grid.step
      or own.start != timetable.grid.edge(first)
      or not 0 <= first <= timetable.entries.size - own.count {
    panic("a transformer's intervals are among the period's")
  }

  Site {
    timetable,
    slots: transformer.slots,
    first,
    power_factor: transformer.power_factor,
    charger,
  }
}

pub fn Site.without_estimates(self) -> Site { Site { ..self, is_measured_only: true } }

// These amounts are in milliwatt-minutes, for one interval.
spec fn cars_energy(site: Site, cars: Int, entry: Entry) -> Int {
  if entry.is_charging {
    cars * (site.charger.units * 1000 * (site.timetable.grid.step / 60))
  } else {
    0
  }
}

spec fn measured_energy(site: Site, index: Int) -> Int {
  if site.slots.get(index - site.first) is some(own) { own.load.measured } else { 0 }
}

spec fn net_energy(site: Site, index: Int) -> Int {
  if site.is_measured_only { return measured_energy(site, index) }
  if site.slots.get(index - site.first) is some(own) { own.load.net } else { 0 }
}

spec fn rated_energy(site: Site, seasons: Seasons, entry: Entry) -> Int {
  seasons.rating_on(entry.date).units * site.power_factor.units * (site.timetable.grid.step / 60)
}

spec fn one_watt(site: Site) -> Int { 1000 * (site.timetable.grid.step / 60) }

// The slot is what the league would judge, if the cars had a meter of their own.
spec fn is_slot_of(slot: Slot, site: Site, seasons: Seasons, cars: Int, index: Int) -> Bool {
  entry = site.timetable.entries.get(index) else return false
  slot.load.measured == measured_energy(site, index) + cars_energy(site, cars, entry)
    and slot.load.net == net_energy(site, index) + cars_energy(site, cars, entry)
    and slot.capacity == rated_energy(site, seasons, entry)
    and slot.margin == one_watt(site)
}

spec fn is_over_with(site: Site, seasons: Seasons, cars: Int, index: Int) -> Bool {
  entry = site.timetable.entries.get(index) else return false
  limit = rated_energy(site, seasons, entry) + one_watt(site)
  added = cars_energy(site, cars, entry)
  not -limit <= measured_energy(site, index) + added <= limit
    or not -limit <= net_energy(site, index) + added <= limit
}

spec fn stays_over_with(site: Site, seasons: Seasons, cars: Int, first: Int) -> Bool {
  end = first + site.timetable.min_slots
  end <= site.timetable.entries.size
    and every i in first..end { is_over_with(site, seasons, cars, i) }
}

pub spec fn is_overloaded_with(site: Site, seasons: Seasons, cars: Int) -> Bool {
  any first in 0..site.timetable.entries.size { stays_over_with(site, seasons, cars, first) }
}

// No number of cars from none to `cars` brings an overload.
pub spec fn fits(site: Site, seasons: Seasons, cars: Int) -> Bool {
  every count in 0..cars + 1 { not is_overloaded_with(site, seasons, count) }
}

pub spec fn is_room_of(room: CarCount?, site: Site, seasons: Seasons) -> Bool {
  cars = room else return is_overloaded_with(site, seasons, 0)
  fits(site, seasons, cars) and (cars == 99 or is_overloaded_with(site, seasons, cars + 1))
}

// An overload here is just what the league's own search would find.
pub proof fn the_league_agrees(slots: [Slot], site: Site, seasons: Seasons, cars: CarCount) {
  require slots.size == site.timetable.entries.size
  require every index, slot in slots { is_slot_of(slot, site, seasons, cars, index) }
  claim if find_overload_runs(slots, site.timetable.min_slots) returns found {
    (found.size > 0) == is_overloaded_with(site, seasons, cars)
  }

  min_slots = site.timetable.min_slots
  prove every first in 0..slots.size {
    stays_over(slots, first, first + min_slots) == stays_over_with(site, seasons, cars, first)
  }
}

// Whatever fits with the estimates fits without them.
pub proof fn no_estimate_adds_room(site: Site, seasons: Seasons, cars: CarCount) {
  claim if fits(site, seasons, cars) { fits(site.without_estimates(), seasons, cars) }
}

// This is worked out on demand, as a search for an overload skips most of the intervals.
fn Site.slot(self, index: Size, seasons: Seasons, cars: CarCount) -> Slot {
  claim is_slot_of(result, self, seasons, cars, index)

  entry = @timetable.entries[index]
  step = @timetable.grid.step
  homes = @slots.get(index - @first)?.load else Load {}
  net = if @is_measured_only { homes.measured } else { homes.net }
  added = if entry.is_charging { cars * energy_per_car(@charger, step) } else { 0 }
  Slot {
    load: Load { net: net + added, measured: homes.measured + added },
    capacity: capacity(seasons.rating_on(entry.date), @power_factor, step),
    margin: margin_for(step),
  }
}

// Cars only move a load one way, so an interval that's within its rating with `fewest` and with
// `most` is within it with any number between.
fn Site.may_be_over(self, index: Size, seasons: Seasons, fewest: CarCount, most: CarCount) -> Bool {
  claim result
    == (is_over_with(self, seasons, fewest, index) or is_over_with(self, seasons, most, index))
  claim result or every cars in fewest..most + 1 { not is_over_with(self, seasons, cars, index) }

  @slot(index, seasons, most).is_over() or @slot(index, seasons, fewest).is_over()
}

// If `fewest` and `most` are the same number, the answer is exact. Each stretch is tried from its
// far end, so where few intervals are over, most are skipped.
fn Site.may_be_overloaded(self, seasons: Seasons, fewest: CarCount, most: CarCount) -> Bool {
  claim result or every cars in fewest..most + 1 { not is_overloaded_with(self, seasons, cars) }
  claim if result and fewest == most { is_overloaded_with(self, seasons, most) }

  min_slots = @timetable.min_slots
  var start = 0, at = min_slots
  while min_slots <= @timetable.entries.size - start {
    invariant 0 <= start <= at <= start + min_slots
    invariant if fewest == most {
      every i in at..start + min_slots { is_over_with(self, seasons, most, i) }
    }

    invariant every cars in fewest..most + 1 {
      every first in 0..start { not stays_over_with(self, seasons, cars, first) }
    }

    if at == start { return true }
    if @may_be_over(at - 1, seasons, fewest, most) {
      at -= 1
    } else {
      start = at
      at += min_slots
    }
  }

  false
}

// Returns the first number of cars from `fewest` to `most` that brings an overload. More cars may
// soak up an export and clear one, so the lower half has to be ruled out before the upper.
fn Site.first_overload(self, seasons: Seasons, fewest: CarCount, most: CarCount) -> CarCount? {
  require fewest <= most
  claim if result is some(cars) {
    fewest <= cars <= most and is_overloaded_with(self, seasons, cars)
  }

  claim every cars in fewest..(result else most + 1) { not is_overloaded_with(self, seasons, cars) }

  if not @may_be_overloaded(seasons, fewest, most) { return none }
  if fewest == most { return fewest }
  middle = (fewest + most) / 2
  @first_overload(seasons, fewest, middle) else @first_overload(seasons, middle + 1, most)
}

pub fn Site.has_room(self, seasons: Seasons, cars: CarCount) -> Bool {
  claim result == fits(self, seasons, cars)

  @first_overload(seasons, 0, cars) is none
}

// Returns how many cars can be added, or none if it's overloaded without any.
pub fn Site.room(self, seasons: Seasons) -> CarCount? {
  claim is_room_of(result, self, seasons)

  too_many = @first_overload(seasons, 0, most_cars) else return most_cars
  if too_many == 0 { none } else { too_many - 1 }
}

// In millionths of the rating, with no cars or with `cars`, whichever is higher.
pub fn Site.peak_loading(self, seasons: Seasons, cars: CarCount) -> i128 {
  var peak: i128 = 0
  for index in 0..@timetable.entries.size {
    peak = max(peak, loading(@slot(index, seasons, 0)))
    peak = max(peak, loading(@slot(index, seasons, cars)))
  }

  peak
}
