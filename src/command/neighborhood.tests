// Makes up a neighborhood and its input files, for the model. Time is counted in five-minute ticks
// from the local midnight that starts the first day. This shares no code with the program.
import random { Rng }
import ./rig { Inputs, usual }

pub const ticks_per_day = 288
pub const day_count = 10
pub const tick_count = day_count * ticks_per_day

// The days run from a Wednesday. On the Sunday, the clocks move by `shift` ticks at tick `change`.
// `offsets` are those from UTC before and after.
pub data Place { zone: Text, dates: List<Text>, change: Int, shift: Int, offsets: (Text, Text) }

const sunday = 4

fn place_of(zone: Str, dates: Str, hours: Int, take offsets: (Text, Text)) -> Place {
  Place {
    zone,
    dates: dates.words().map(date => "{date}"),
    change: sunday * ticks_per_day + 24,
    shift: hours * 12,
    offsets,
  }
}

fn places() -> List<Place> {
  spring = "03-04 03-05 03-06 03-07 03-08 03-09 03-10 03-11 03-12 03-13 03-14"
  summer = "05-27 05-28 05-29 05-30 05-31 06-01 06-02 06-03 06-04 06-05 06-06"
  autumn = "10-28 10-29 10-30 10-31 11-01 11-02 11-03 11-04 11-05 11-06 11-07"
  [
    place_of("America/Chicago", spring, 1, ("-06:00", "-05:00")),
    place_of("Asia/Kathmandu", summer, 0, ("+05:45", "+05:45")),
    place_of("America/Chicago", autumn, -1, ("-05:00", "-06:00")),
  ]
}

pub fn is_weekend(day: Int) -> Bool { day == sunday - 1 or day == sunday }

// What the clocks show at a tick, counted in ticks.
pub fn Place.clock(self, tick: Int) -> Int {
  if tick < @change { tick } else { tick + @shift }
}

pub fn Place.day(self, tick: Int) -> Int { @clock(tick) / ticks_per_day }

// The ticks at which the clocks show `clock`, of which there may be none or two.
pub fn Place.ticks_showing(self, clock: Int) -> List<Int> {
  [clock - 12, clock, clock + 12].filter(tick => @clock(tick) == clock)
}

fn clock_text(clock: Int) -> Text {
  minute = clock % ticks_per_day * 5
  "{(minute / 60).zero_pad(2)}:{(minute % 60).zero_pad(2)}"
}

fn Place.local_text(self, tick: Int) -> Text {
  "2026-{@dates[@day(tick)]}T{clock_text(@clock(tick))}"
}

pub fn Place.exact_text(self, tick: Int) -> Text {
  "{@local_text(tick)}:00{if tick < @change { @offsets.0 } else { @offsets.1 }}"
}

// An input file gives an offset only where it needs one.
fn Place.input_text(self, tick: Int) -> Text {
  if @ticks_showing(@clock(tick)).size == 1 { @local_text(tick) } else { @exact_text(tick) }
}

// Energy is in milliwatt-minutes. A recorded one is a multiple of 12, so that a mean of up to four
// days is exact.
pub data Tick { energy: Int, is_measured: Bool }

pub const energy_per_kwh = 60_000_000

// For each tick, what the meter recorded and the number of its transformer, if it had them.
pub data House { meter: Text, recorded: List<Tick?>, supply: List<Int?> }

pub type Thousandths = Decimal(3)

// The second season starts on the day `turn`.
pub data Seasons { first_kva: Thousandths, turn: Int, second_kva: Thousandths }

// `readings` and `connections` are the rows of those files.
pub data Neighborhood {
  place: Place,
  houses: List<House>,
  transformers: List<Seasons>,
  interval_ticks: Int,
  sustain_minutes: Int,
  max_gap_ticks: Int,
  power_factor: Thousandths,
  readings: List<Text>,
  connections: List<Text>,
}

const transformer_count = 3

fn one_of<T: Copy>(edit rng: Rng, choices: [T]) -> T { choices[rng.below(choices.size)] }

// The meters are read each night from 23:00 to about 03:30, through midnight and any clock change.
fn night_start(place: Place, day: Int) -> Int {
  place.ticks_showing(day * ticks_per_day + 23 * 12)[0]
}

const night_ticks = 54

fn random_readings(edit rng: Rng, meter: Str, place: Place, edit rows: List<Text>) -> List<Tick?> {
  var ticks = List<Tick?>()
  is_silent = rng.below(8) == 0 and meter != "M0"
  for day in 0..if is_silent { 0 } else { day_count - 1 } {
    start = night_start(place, day)
    ticks.grow_to(start, none)
    while ticks.size < start + night_ticks {
      length = one_of(edit rng, [1, 2, 3, 3, 6, 6, 9, 12, 12, 13])
      if rng.below(7) == 0 {
        ticks.grow_by(length, none)
        continue
      }

      imported_wh = rng.below(6) * 120
      exported_wh = if rng.below(5) == 0 { rng.below(15) * 120 } else { 0 }
      quality = if rng.below(10) > 0 { "actual" } else { "estimated" }
      kwh = "{imported_wh * length}e-3,{exported_wh * length}e-3"
      rows.push("{meter},{place.input_text(ticks.size)},{length * 5},{kwh},{quality}")
      ticks.grow_by(length, Tick {
        energy: (imported_wh - exported_wh) * (energy_per_kwh / 1000),
        is_measured: quality == "actual" and length <= 12,
      })
    }
  }

  ticks.grow_to(tick_count, none)
  ticks
}

// A meter moves, or is cut off, at any tick of a night. It may come back to a transformer.
fn random_supply(edit rng: Rng, meter: Str, place: Place, edit rows: List<Text>) -> List<Int?> {
  var ends: List<Int> = [tick_count], supply = List<Int?>()
  for _ in 0..rng.below(5) {
    ends.push_unique(night_start(place, rng.below(day_count - 1)) + rng.below(night_ticks))
  }

  for end in ends.sorted() {
    transformer = one_of<Int?>(edit rng, [0, 0, 0, 1, 1, 2, none])
    from = if supply.is_empty() { "" } else { place.input_text(supply.size) }
    until = if end == tick_count { "" } else { place.input_text(end) }
    if transformer is some(number) { rows.push("{meter},T{number},{from},{until}") }
    supply.grow_to(end, transformer)
  }

  supply
}

pub fn Neighborhood.random(seed: u32) -> Neighborhood {
  var rng = random.new(seed), readings = List<Text>(), connections = List<Text>()
  place = one_of(edit rng, places())
  houses = List.filled_by(2 + rng.below(4), number => {
    meter = "M{number}"
    recorded = random_readings(edit rng, meter, place, edit readings)
    House { meter, recorded, supply: random_supply(edit rng, meter, place, edit connections) }
  })

  // The homes draw multiples of 1.44 kW, so they're often exactly at 7.2.
  sizes: List<Thousandths> = [5, 7.2, 7.2, 8, 9, 10]
  transformers = List.filled_by(transformer_count, _ => Seasons {
    first_kva: one_of(edit rng, sizes),
    turn: 1 + rng.below(day_count - 1),
    second_kva: one_of(edit rng, sizes),
  })

  rng.shuffle(edit readings)
  rng.shuffle(edit connections)
  Neighborhood {
    place,
    houses,
    transformers,
    interval_ticks: one_of(edit rng, [1, 2, 3, 4, 6, 12]),
    sustain_minutes: one_of(edit rng, [1, 25, 30, 60, 120]),
    max_gap_ticks: one_of(edit rng, [0, 6, 6, 12, 48]),
    power_factor: one_of<Thousandths>(edit rng, [1, 1, 0.95, 0.8, 0.625]),
    readings,
    connections,
  }
}

pub fn Seasons.rows(self, name: Str, place: Place) -> Text {
  "{name},{place.dates[@turn]},{@second_kva}\n{name},12-01,{@first_kva}\n"
}

pub fn Neighborhood.inputs(self) -> Inputs {
  var ratings = ""
  for number, seasons in @transformers { ratings.add(seasons.rows("T{number}", @place)) }

  Inputs { readings: @readings.join("\n"), connections: @connections.join("\n"), ratings }
}

pub fn Neighborhood.arguments(self) -> Text { "{usual} {@options()}" }

pub fn Neighborhood.options(self) -> Text {
  "-z {@place.zone} --interval {@interval_ticks * 5}m --sustain {@sustain_minutes}m"
    + " --max-gap {@max_gap_ticks * 5}m --power-factor {@power_factor}"
}

// The sizes are in ascending order. `hours` are two times on the clock, in ticks.
pub data Planning {
  sizes: List<(Text, Seasons)>,
  cars: Int,
  charger: Thousandths,
  hours: (Int, Int)?,
}

pub fn Planning.random(seed: u32) -> Planning {
  var rng = random.new(~seed)

  // A larger size is usually stronger, but not always.
  kvas: List<Thousandths> = [7.2, 9, 10, 12, 14.4, 18, 24, 36]
  names = ["7.5", "10", "15", "100"]
  sizes = List.filled_by(names.size, index => {
    first_kva = kvas[index + rng.below(5)]
    second_kva = kvas[index + rng.below(5)]
    ("{names[index]}", Seasons { first_kva, turn: 1 + rng.below(day_count - 1), second_kva })
  })

  // The hours mostly start and end in the night, when the meters are read.
  from = (22 * 12 + rng.below(60)) % ticks_per_day
  until = (from + 1 + rng.below(one_of(edit rng, [72, 72, ticks_per_day - 1]))) % ticks_per_day
  Planning {
    sizes,
    cars: rng.below(4),
    charger: one_of<Thousandths>(edit rng, [1.002, 1.44, 2.88, 7.2]),
    hours: if rng.below(4) == 0 { none } else { (from, until) },
  }
}

pub fn Planning.is_charging(self, place: Place, tick: Int) -> Bool {
  (from, until) = @hours else return true
  (place.clock(tick) - from).floor_mod(ticks_per_day) < (until - from).floor_mod(ticks_per_day)
}

pub fn Planning.inputs(self, area: Neighborhood) -> Inputs {
  rows = @sizes.reversed().map(((name, seasons)) => seasons.rows(name, area.place))
  Inputs { ..area.inputs(), sizes: rows.join("") }
}

pub fn Planning.arguments(self) -> Text {
  all_day = "--sizes s.csv --cars {@cars} --charger {@charger}"
  (from, until) = @hours else return all_day
  "{all_day} --charging {clock_text(from)}-{clock_text(until)}"
}

// Faulty readings, and the corrections that turn them into a neighborhood's true ones.
pub data Delivery {
  readings: List<Text> = [],
  corrections: List<Text> = [],
  warnings: List<Text> = [],
}

pub fn Delivery.random(area: Neighborhood, seed: u32) -> Delivery {
  var rng = random.new(~seed), delivery = Delivery {}, replaced = 0
  exact_starts = Map.of_pairs(
    List.filled_by(tick_count, tick => (area.place.input_text(tick), area.place.exact_text(tick)))
  )
  late_meter = "M{rng.below(8)}"
  for row in area.readings {
    cells = row.split(',').list()
    [meter, start, minutes, imported, exported, quality] = cells else panic("a row has six cells")
    exact_start = exact_starts.get(start) else panic("a row starts on a tick")
    is_measured = quality == "actual" and minutes != "65"
    true_row = "{meter},{exact_start},{minutes},{imported},{exported},{quality}"
    ignoring = "ignoring the correction for meter {meter} at {exact_start}"
    var first_sent: Text = row
    match if meter == late_meter { Fate.late } else { one_of(edit rng, Fate.all) } {
      :late => {
        delivery.corrections.push(true_row)
        continue
      }
      :misread => {
        first_sent = "{meter},{start},{minutes},99,1,{quality}"
        delivery.corrections.push(true_row)
        replaced += 1
      }
      :first_estimated => {
        first_sent = row.replace("actual", "estimated")
        delivery.corrections.push(true_row)
        if is_measured { replaced += 1 }
      }
      :later_estimated => {
        delivery.corrections.push(true_row.replace("actual", "estimated"))
        reason = "it's estimated, and an estimate never replaces a measured reading"
        if is_measured { delivery.warnings.push("{ignoring}: {reason}") }
      }
      :mismatched => {
        delivery.corrections.push("{meter},{start},4,99,,")
        reason = "it overlaps a reading without matching its start and minutes"
        delivery.warnings.push("{ignoring}: {reason}")
      }
      :blanked => delivery.corrections.push("{meter},{start},{minutes},,,")
      :left_alone => {}
    }

    delivery.readings.push(first_sent)
  }

  if replaced > 0 {
    delivery.warnings.push("replaced {replaced.with_noun("reading")}")
  }

  delivery
}

// Puts the faulty readings and their corrections in place of the true ones.
pub fn Delivery.inputs(self, true_inputs: Inputs) -> Inputs {
  Inputs { ..true_inputs, readings: @readings.join("\n"), corrections: @corrections.join("\n") }
}

type Fate = late | misread | first_estimated | later_estimated | mismatched | blanked | left_alone
