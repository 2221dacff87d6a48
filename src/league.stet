// Brings the readings, connections and ratings together, one transformer at a time.
import zone { Zone }
import ./calendar
import ./connections { Connection, Network }
import ./findings { Findings }
import ./gaps { estimate_gaps }
import ./history { History }
import ./home { Coverage, Home }
import ./input { BadInput }
import ./meters { Meters }
import ./ratings { PowerFactor, Ratings }
import ./span { Grid, Span, Step }
import ./standing { Standing, ranked }
import ./transformer { Transformer }

pub data Settings {
  local: Zone,
  step: Step,
  sustain_seconds: Int,
  max_gap_seconds: Int,
  power_factor: PowerFactor,
}

// What a meter recorded while it had no transformer.
pub data Stray { meter: Text, energy: Int }

// `metered` is the net energy of all the readings, `filled` is what was estimated for their gaps,
// and `supplied` is that of all the transformers.
pub data League {
  period: Span,
  standings: List<Standing>,
  strays: List<Stray>,
  metered: Int,
  filled: Int,
  supplied: Int,
}

pub fn League.stray_energy(self) -> Int { @strays.sum(stray => stray.energy) }

fn homes_of(
  connections: [Connection],
  meters: Meters,
  grid: Grid,
  settings: Settings,
) -> List<Home> {
  no_readings = History.empty()
  connections.group_by(connection => connection.meter).map((meter, own) => {
    recorded = meters.histories.get(meter) else no_readings
    estimates = estimate_gaps(recorded, settings.max_gap_seconds, grid, settings.local)
    Home.of(meter, own.map(connection => connection.span), recorded, estimates)
  })
}

fn find_strays(meters: Meters, network: Network) -> List<Stray> {
  meters.histories.filter_map((meter, history) => {
    parts = network.unconnected_spans(meter).flat_map(span => history.during(span))
    if parts.is_empty() { none } else { Stray { meter, energy: parts.sum(part => part.energy) } }
  })
}

pub fn League.of(meters: Meters, network: Network, ratings: Ratings, settings: Settings) -> League {
  period = meters.period() else fail BadInput { message: "there are no readings" }
  local = settings.local

  // Counting from local midnight keeps hours whole in a zone that's half an hour from UTC.
  midnight = calendar.start_of_day(calendar.date_at(period.start, local), local)
  grid = Grid { start: midnight, step: settings.step, count: 0 }.aligned_over(period)

  var standings = List<Standing>(), filled = 0, supplied = 0
  for name, connections in network.by_transformer(period) {
    seasons = ratings.by_transformer.get(name)
      else fail BadInput { message: "transformer {name} has meters but no rating" }
    homes = homes_of(connections, meters, grid, settings)
    filled += homes.sum(home => home.filled)
    meter_count = homes.size
    var coverage = Coverage {}
    for home in homes { coverage.add(home.coverage(period)) }

    transformer = Transformer.of(homes, grid, settings.power_factor, instant => {
      seasons.rating_on(calendar.date_at(instant, local))
    })

    supplied += transformer?.energy() else 0
    findings = transformer.map(loaded => Findings.of(loaded, settings.sustain_seconds))
    standings.push(Standing { transformer: name, meters: meter_count, coverage, findings })
  }

  league = League {
    period,
    standings: ranked(standings),
    strays: find_strays(meters, network),
    metered: meters.energy(),
    filled,
    supplied,
  }

  // The two sides are worked out separately, so this catches a reading that's lost or counted
  // twice.
  if league.supplied + league.stray_energy() != league.metered + league.filled {
    panic("every watt-hour is on one transformer, or is a stray")
  }

  league
}
