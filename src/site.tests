import random
import ./charging { ChargingHours }
import ./helpers { between, history_of, hourly, settings_of }
import ./home { Home }
import ./overload { find_overload_runs }
import ./ratings { Rating, with_season }
import ./reading { Reading }
import ./span { all_time }

fn rated(kva: Rating, from_july_15: Rating? = none) -> Seasons {
  with_season(with_season(none, "T", "01-01", kva), "T", "07-15", from_july_15 else kva)
}

// The period is from 20:00 to 04:00, and the lists are of hourly kilowatt-hours from 21:00. A car
// draws 1 kW, and an overload takes two hours.
fn with_site(measured: [Int], estimated: [Int] = [], hours: Str = "", check: fn(Site)) {
  settings = settings_of(step: 1800, sustain_seconds: 7200)
  period = between("2026-07-14 20:00", "2026-07-15 04:00")
  timetable = Timetable.of(period, ChargingHours.read(hours), settings)
  guesses = hourly("2026-07-14 21:00", estimated).map(it => Reading { ..it, is_estimated: true })
  homes = [
    Home.of("A", [all_time], history_of(hourly("2026-07-14 21:00", measured))),
    Home.of("B", [all_time], history_of(guesses)),
  ]
  transformer = Transformer.of(homes, timetable.grid, 1, _ => 1)
  check(Site.of(transformer, timetable, 1))
}

test "room is limited by the load that's sustained, and not by a spike" {
  with_site([4, 30, 6, 1], check: site => {
    expect site.room(rated(10)) == 4
      and site.has_room(rated(10), 4)
      and not site.has_room(rated(10), 5)
    expect site.room(rated(6)) == 0 and site.room(rated(5)) is none
    expect site.room(rated(500)) == 99
  })
}

test "cars only meet the load of their own hours" {
  with_site([9, 9, 2, 2], hours: "23:00-07:00", check: site => { expect site.room(rated(10)) == 8 })
}

test "cars charge beyond the transformer's own readings, on the ratings of those days" {
  with_site([1, 1], check: site => {
    expect site.room(rated(50, from_july_15: 10)) == 10
    expect site.peak_loading(rated(50, from_july_15: 10), 5) == 500_000
  })
}

test "room ends at the first overload, though more cars would clear it" {
  // One car overloads the second hour, and three would bring the first within the rating.
  with_site([-13, 10], check: site => {
    expect site.room(rated(10)) == 0 and not site.has_room(rated(10), 3)
    expect site.first_overload(rated(10), 3, 9) is none
  })

  with_site([-11, -11], check: site => { expect site.room(rated(10)) is none })
}

test "an estimated demand takes up room, and an estimated export makes none" {
  with_site([4, 4], estimated: [3, 3], check: site => {
    expect site.room(rated(10)) == 3 and site.without_estimates().room(rated(10)) == 6
  })

  with_site([4, 4], estimated: [-3, -3], check: site => { expect site.room(rated(10)) == 6 })
}

test "the loading is with no cars if they only soak up an export" {
  with_site([-8, 1], check: site => {
    expect site.peak_loading(rated(10), 2) == 800_000
    expect site.peak_loading(rated(10), 8) == 900_000
  })
}

test "halving finds the first overload, however exports and demands are mixed" (seed: u32) {
  var rng = random.new(seed)
  measured = List.filled_by(6, _ => rng.below(100) - 70)
  estimated = List.filled_by(6, _ => rng.below(21) - 10)
  with_site(measured, estimated, hours: each("", "22:30-02:00"), check: site => {
    overloads = List.filled_by(100, cars => {
      slots = List.filled_by(16, index => site.slot(index, rated(30, 40), cars))
      find_overload_runs(slots, 4).size
    })

    expect site.first_overload(rated(30, 40), 0, 99) == overloads.find_where(count => count > 0)
  })
}
