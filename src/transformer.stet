// A transformer's homes, and the load that they put on it in each interval.
import ./home { Home, Share }
import ./load { add_up, measured_part, net_part }
import ./overload { Slot, is_judged_as_measured, judged_load, margin_for }
import ./ratings { PowerFactor, Rating, capacity }
import ./reading { Reading, Total, extent }
import ./span { Grid, Instant }

pub type Transformer {
  pub readonly homes: List<Home>,
  pub readonly grid: Grid,
  pub readonly power_factor: PowerFactor,
  pub readonly ratings: List<Rating>,
  pub readonly slots: List<Slot>,
}
  claim @slots.size == @grid.count and @ratings.size == @grid.count

  // An interval's load with estimates is what the homes used in that same interval.
  claim every i in 0..@slots.size {
    @slots[i].load.net == @homes.sum(home => used_by_home(home, @grid, i))
  }

  // No estimate gets into the measured load, and no measurement is left out of it.
  claim every i in 0..@slots.size {
    @slots[i].load.measured == @homes.sum(home => measured_at_home(home, @grid, i))
  }

  // An interval can carry its rating times the power factor. Both sides are in milliwatt-seconds.
  claim every i in 0..@slots.size {
    @slots[i].capacity * 60 == @ratings[i].units * @power_factor.units * @grid.step
  }

  // The margin is one watt, whatever the rating and the power factor. This too is in
  // milliwatt-seconds.
  claim every i in 0..@slots.size { @slots[i].margin * 60 == 1000 * @grid.step }

  // The intervals cover all the homes' readings, and have all their energy.
  claim every home in @homes {
    every reading in home.history.readings { is_on_grid(reading, @grid) }
  }

  claim @slots.sum(slot => slot.load.net) == @homes.sum(home => energy_of(home))

pub spec fn used_by_home(home: Home, grid: Grid, index: Int) -> Int {
  home.history.readings.sum(reading => net_part(reading, grid, index))
}

spec fn measured_at_home(home: Home, grid: Grid, index: Int) -> Int {
  home.history.readings.sum(reading => measured_part(reading, grid, index))
}

spec fn energy_of(home: Home) -> Int { home.history.readings.sum(reading => reading.energy) }

spec fn is_on_grid(reading: Reading, grid: Grid) -> Bool {
  grid.start <= reading.span.start and reading.span.end <= grid.start + grid.count * grid.step
}

fn all_readings(homes: [Home]) -> List<Reading> {
  claim every grid: Grid, index: Int {
    result.sum(reading => net_part(reading, grid, index))
      == homes.sum(home => used_by_home(home, grid, index))
  }

  claim every grid: Grid, index: Int {
    result.sum(reading => measured_part(reading, grid, index))
      == homes.sum(home => measured_at_home(home, grid, index))
  }

  claim result.sum(reading => reading.energy) == homes.sum(home => energy_of(home))
  claim every home in homes {
    every reading in home.history.readings { result.has(reading) }
  }

  claim result.is_empty() == every home in homes { home.history.readings.is_empty() }

  var readings = List<Reading>()
  for home in homes { readings.extend(home.history.readings) }

  readings
}

// The intervals line up with those of `alignment`. There are none if no home has any readings.
pub fn Transformer.of(
  take homes: List<Home>,
  alignment: Grid,
  power_factor: PowerFactor,
  rating_at: fn(Instant) -> Rating,
) -> Transformer {
  claim result.has_data() == any home in old homes { not home.history.readings.is_empty() }
  claim identical(result.homes, old homes)
    and result.power_factor == power_factor
    and result.grid.step == alignment.step
    and every i in 0..result.ratings.size { result.ratings[i] == rating_at(result.grid.edge(i)) }

  readings = all_readings(homes)
  grid = extent(readings).map(span => alignment.aligned_over(span))
    else Grid { ..alignment, count: 0 }
  loads = add_up(readings, grid)
  in_force = List.filled_by(grid.count, index => rating_at(grid.edge(index)))
  slots = List.filled_by(grid.count, index => Slot {
    load: loads[index],
    capacity: capacity(in_force[index], power_factor, grid.step),
    margin: margin_for(grid.step),
  })

  Transformer { homes, grid, power_factor, ratings: in_force, slots }
}

pub fn Transformer.has_data(self) -> Bool { not @slots.is_empty() }

spec fn counted_at_home(home: Home, grid: Grid, index: Int, is_measured_only: Bool) -> Int {
  if is_measured_only {
    measured_at_home(home, grid, index)
  } else {
    used_by_home(home, grid, index)
  }
}

fn energy_at_home(home: Home, grid: Grid, index: Int, is_measured_only: Bool) -> Int {
  claim result == counted_at_home(home, grid, index, is_measured_only)

  parts = home.history.during(grid.interval(index))
  if is_measured_only {
    parts.sum(part => if part.is_estimated { 0 } else { part.energy })
  } else {
    parts.sum(part => part.energy)
  }
}

// Each share is what its home used in the interval, or just the part that was measured. No home
// that has any is left out, and none is listed twice.
pub spec fn are_shares_of(
  shares: [Share],
  homes: [Home],
  grid: Grid,
  index: Int,
  is_measured_only: Bool,
) -> Bool {
  (every share in shares {
    any home in homes { is_share_of(share, home, grid, index, is_measured_only) }
  })
    and (every home in homes {
      counted_at_home(home, grid, index, is_measured_only) == 0
        or any share in shares { is_share_of(share, home, grid, index, is_measured_only) }
    })
    and every meter: Text {
      shares.count(share => share.meter == meter) <= homes.count(home => home.meter == meter)
    }
}

spec fn is_share_of(
  share: Share,
  home: Home,
  grid: Grid,
  index: Int,
  is_measured_only: Bool,
) -> Bool {
  share.meter == home.meter
    and share.energy == counted_at_home(home, grid, index, is_measured_only)
    and share.is_measured_only == is_measured_only
}

// Returns each home's part in the load that one interval is judged on, leaving out those that
// weren't connected then.
pub fn Transformer.shares(self, index: Size) -> List<Share> {
  require index < @slots.size
  claim result.sum(share => share.energy) == judged_load(@slots[index])
  claim are_shares_of(result, @homes, @grid, index, is_judged_as_measured(@slots[index]))

  interval = @grid.interval(index)
  is_measured_only = @slots[index].leaves_out_estimates()
  var shares = List<Share>()
  for done, home in @homes {
    invariant shares.sum(share => share.energy)
      == @homes[..done].sum(each => counted_at_home(each, @grid, index, is_measured_only))
    invariant are_shares_of(shares, @homes[..done], @grid, index, is_measured_only)

    energy = energy_at_home(home, @grid, index, is_measured_only)
    coverage = home.coverage(interval)
    if energy != 0 or coverage.connected > 0 {
      shares.push(Share { meter: home.meter, energy, coverage, is_measured_only })
    }
  }

  shares
}

pub fn Transformer.energy(self) -> Total { @slots.sum(slot => slot.load.net) }
