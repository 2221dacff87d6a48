// A transformer's homes, and the load that they put on it in each interval.
import ./home { Home, Share }
import ./load { add_up, measured_part, net_part }
import ./overload { Slot }
import ./ratings { PowerFactor, Rating, capacity }
import ./reading { Reading, Total, extent }
import ./span { Grid, Instant }

pub type Transformer {
  pub readonly homes: List<Home>,
  pub readonly grid: Grid,
  pub readonly power_factor: PowerFactor,
  pub readonly ratings: List<Rating>,
  pub readonly slots: List<Slot>,
}
  claim @slots.size == @grid.count and @ratings.size == @grid.count

  // The load that's compared with the rating is what the homes used in that same interval.
  claim every i in 0..@slots.size {
    @slots[i].load.net == @homes.sum(home => used_by_home(home, @grid, i))
  }

  // No estimate gets into the load that confirms an overload, and no measurement is left out of it.
  claim every i in 0..@slots.size {
    @slots[i].load.measured == @homes.sum(home => measured_at_home(home, @grid, i))
  }

  // An interval can carry its rating times the power factor. Both sides are in milliwatt-seconds.
  claim every i in 0..@slots.size {
    @slots[i].capacity * 60 == @ratings[i].units * @power_factor.units * @grid.step
  }

  // The intervals cover all the homes' readings, and have all their energy.
  claim every home in @homes {
    every reading in home.history.readings { is_on_grid(reading, @grid) }
  }

  claim @slots.sum(slot => slot.load.net) == @homes.sum(home => energy_of(home))

pub spec fn used_by_home(home: Home, grid: Grid, index: Int) -> Int {
  home.history.readings.sum(reading => net_part(reading, grid, index))
}

spec fn measured_at_home(home: Home, grid: Grid, index: Int) -> Int {
  home.history.readings.sum(reading => measured_part(reading, grid, index))
}

spec fn energy_of(home: Home) -> Int { home.history.readings.sum(reading => reading.energy) }

spec fn is_on_grid(reading: Reading, grid: Grid) -> Bool {
  grid.start <= reading.span.start and reading.span.end <= grid.start + grid.count * grid.step
}

fn all_readings(homes: [Home]) -> List<Reading> {
  claim every grid: Grid, index: Int {
    result.sum(reading => net_part(reading, grid, index))
      == homes.sum(home => used_by_home(home, grid, index))
  }

  claim every grid: Grid, index: Int {
    result.sum(reading => measured_part(reading, grid, index))
      == homes.sum(home => measured_at_home(home, grid, index))
  }

  claim result.sum(reading => reading.energy) == homes.sum(home => energy_of(home))
  claim every home in homes {
    every reading in home.history.readings { result.has(reading) }
  }

  claim result.is_empty() == every home in homes { home.history.readings.is_empty() }

  var readings = List<Reading>()
  for home in homes { readings.extend(home.history.readings) }

  readings
}

// The intervals line up with those of `alignment`. Returns none if no home has any readings.
pub fn Transformer.of(
  take homes: List<Home>,
  alignment: Grid,
  power_factor: PowerFactor,
  rating_at: fn(Instant) -> Rating,
) -> Transformer? {
  claim (result is none) == every home in old homes { home.history.readings.is_empty() }
  claim if result is some(made) {
    identical(made.homes, old homes)
      and made.power_factor == power_factor
      and made.grid.step == alignment.step
      and every i in 0..made.ratings.size { made.ratings[i] == rating_at(made.grid.edge(i)) }
  }

  readings = all_readings(homes)
  grid = alignment.aligned_over(try extent(readings))
  loads = add_up(readings, grid)
  in_force = List.filled_by(grid.count, index => rating_at(grid.edge(index)))
  slots = List.filled_by(grid.count, index => Slot {
    load: loads[index],
    capacity: capacity(in_force[index], power_factor, grid.step),
  })

  Transformer { homes, grid, power_factor, ratings: in_force, slots }
}

// Each share is what its home used in the interval. No home that used any is left out, and none is
// listed twice.
pub spec fn are_shares_of(shares: [Share], homes: [Home], grid: Grid, index: Int) -> Bool {
  (every share in shares {
    any home in homes { is_share_of(share, home, grid, index) }
  })
    and (every home in homes {
      used_by_home(home, grid, index) == 0
        or any share in shares { is_share_of(share, home, grid, index) }
    })
    and every meter: Text {
      shares.count(share => share.meter == meter) <= homes.count(home => home.meter == meter)
    }
}

spec fn is_share_of(share: Share, home: Home, grid: Grid, index: Int) -> Bool {
  share.meter == home.meter and share.energy == used_by_home(home, grid, index)
}

// Returns what each home used in one interval, leaving out those that weren't connected then.
pub fn Transformer.shares(self, index: Size) -> List<Share> {
  require index < @slots.size
  claim result.sum(share => share.energy) == @slots[index].load.net
  claim are_shares_of(result, @homes, @grid, index)

  interval = @grid.interval(index)
  var shares = List<Share>()
  for done, home in @homes {
    invariant shares.sum(share => share.energy)
      == @homes[..done].sum(each => used_by_home(each, @grid, index))
    invariant are_shares_of(shares, @homes[..done], @grid, index)

    energy = home.history.during(interval).sum(part => part.energy)
    coverage = home.coverage(interval)
    if energy != 0 or coverage.connected > 0 {
      shares.push(Share { meter: home.meter, energy, coverage })
    }
  }

  shares
}

pub fn Transformer.energy(self) -> Total { @slots.sum(slot => slot.load.net) }
