// A transformer's homes, and the load that they put on it in each interval.
import ./home { Home, Share }
import ./load { add_up, net_part }
import ./overload { Slot }
import ./ratings { PowerFactor, Rating, capacity }
import ./reading { Reading, extent }
import ./span { Grid, Instant }

pub type Transformer {
  pub readonly homes: List<Home>,
  pub readonly grid: Grid,
  pub readonly ratings: List<Rating>,
  pub readonly slots: List<Slot>,
}
  claim @slots.size == @grid.count and @ratings.size == @grid.count

  // The load that's compared with the rating is what the homes used in that same interval.
  claim every i in 0..@slots.size {
    @slots[i].load.net == @homes.sum(home => used_by_home(home, @grid, i))
  }

spec fn used_by_home(home: Home, grid: Grid, index: Int) -> Int {
  home.history.readings.sum(reading => net_part(reading, grid, index))
}

fn all_readings(homes: [Home]) -> List<Reading> {
  claim every grid: Grid, index: Int {
    result.sum(reading => net_part(reading, grid, index))
      == homes.sum(home => used_by_home(home, grid, index))
  }

  var readings = List<Reading>()
  for home in homes { readings.extend(home.history.readings) }

  readings
}

// The intervals line up with those of `alignment`. Returns none if no home has any readings.
pub fn Transformer.of(
  take homes: List<Home>,
  alignment: Grid,
  power_factor: PowerFactor,
  rating_at: fn(Instant) -> Rating,
) -> Transformer? {
  readings = all_readings(homes)
  grid = alignment.aligned_over(try extent(readings))
  loads = add_up(readings, grid)
  in_force = List.filled_by(grid.count, index => rating_at(grid.edge(index)))
  slots = List.filled_by(grid.count, index => Slot {
    load: loads[index],
    capacity: capacity(in_force[index], power_factor, grid.step),
  })

  Transformer { homes, grid, ratings: in_force, slots }
}

// Returns what each home used in one interval, leaving out those that weren't connected then.
pub fn Transformer.shares(self, index: Size) -> List<Share> {
  require index < @slots.size
  claim result.sum(share => share.energy) == @slots[index].load.net

  interval = @grid.interval(index)
  var shares = List<Share>()
  for done, home in @homes {
    invariant shares.sum(share => share.energy)
      == @homes[..done].sum(each => used_by_home(each, @grid, index))

    energy = home.history.during(interval).sum(part => part.energy)
    coverage = home.coverage(interval)
    if energy != 0 or coverage.connected > 0 {
      shares.push(Share { meter: home.meter, energy, coverage })
    }
  }

  shares
}

pub fn Transformer.energy(self) -> Int { @slots.sum(slot => slot.load.net) }
