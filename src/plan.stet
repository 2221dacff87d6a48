// Works out a remedy for each transformer. This starts from a finished league, so that the added
// cars can't change it.
import ./assessment { Settings, transformer_of }
import ./charging { Cars, Timetable }
import ./connections { Network }
import ./league { League }
import ./meters { Meters }
import ./ratings { Ratings }
import ./remedy { Remedy }
import ./site { Site }
import ./stock { Stock }

// `remedies` are in the league's order, with none for a transformer that has no data.
pub data Plan { cars: Cars, remedies: List<Remedy?> }

// The league has to be that of the same meters, network, ratings and settings.
pub fn Plan.of(
  league: League,
  meters: Meters,
  network: Network,
  ratings: Ratings,
  settings: Settings,
  stock: Stock,
  cars: Cars,
) -> Plan {
  timetable = Timetable.of(league.period, cars.hours, settings)
  groups = network.by_transformer(league.period)
  remedies = league.standings.map(standing => {
    name = standing.transformer
    present = ratings.by_transformer[name]
    transformer =
      transformer_of(groups[name], meters, present, league.period, settings) else return none
    Remedy.of(Site.of(transformer, timetable, cars.charger), present, stock, cars.count)
  })

  Plan { cars, remedies }
}
