// Aligns readings to a grid, and adds up what was used in the same interval.
import ./reading { Reading, Total, used_between, used_by }
import ./span { Grid }

// The energy that passed through a transformer in one interval.
pub data Load {
  net: Total = 0,       // from all readings
  measured: Total = 0,  // leaving out the estimated ones
}

// What one reading adds to one interval.
pub spec fn net_part(reading: Reading, grid: Grid, index: Int) -> Int {
  used_between(reading, grid.start + index * grid.step, grid.start + (index + 1) * grid.step)
}

pub spec fn measured_part(reading: Reading, grid: Grid, index: Int) -> Int {
  if reading.is_estimated { 0 } else { net_part(reading, grid, index) }
}

fn add_reading(edit loads: List<Load>, grid: Grid, reading: Reading) {
  require loads.size == grid.count
  require grid.start <= reading.span.start, reading.span.end <= grid.edge(grid.count)
  claim loads.size == grid.count
  claim loads.sum(load => load.net) == (old loads).sum(load => load.net) + reading.energy
  claim every i in 0..grid.count {
    loads[i].net == (old loads)[i].net + net_part(reading, grid, i)
      and loads[i].measured == (old loads)[i].measured + measured_part(reading, grid, i)
  }

  first = (reading.span.start - grid.start) / grid.step
  end = (reading.span.end - grid.start).ceil_div(grid.step)
  for index in first..end {
    invariant loads.sum(load => load.net)
      == (old loads).sum(load => load.net) + used_by(reading, grid.start + index * grid.step)

    part = reading.energy_in(grid.interval(index))
    loads[index].net += part
    if not reading.is_estimated { loads[index].measured += part }
  }
}

// Returns the load in each of the grid's intervals. The grid has to cover the readings.
pub fn add_up(readings: [Reading], grid: Grid) -> List<Load> {
  claim result.size == grid.count

  // Realigning preserves the energy.
  claim result.sum(load => load.net) == readings.sum(reading => reading.energy)

  // An interval's load is what was used during that interval, and nothing else.
  claim every i in 0..grid.count {
    result[i].net == readings.sum(reading => net_part(reading, grid, i))
      and result[i].measured == readings.sum(reading => measured_part(reading, grid, i))
  }

  var loads = List.filled(grid.count, Load {})
  for reading in readings { add_reading(edit loads, grid, reading) }

  loads
}
