// Works out a remedy for each transformer. This starts from a finished league, so that the added
// cars can't change it.
import ./assessment { have_no_data, is_transformer_of }
import ./charging { Cars, Timetable, is_timetable_of }
import ./connections { Connection }
import ./league { League, Sources }
import ./meters { Meters }
import ./ratings { Seasons }
import ./remedy { Remedy, is_remedy_for }
import ./settings { Settings }
import ./silence { has_no_silence }
import ./site { Site, is_site_of }
import ./stock { Stock }
import ./transformer { Transformer }

// The sizes that can be ordered, and the cars that each transformer should have room for.
pub data PlanRequest { stock: Stock, cars: Cars }

// `remedies` are in the league's order, with none for a transformer that has no data.
pub data Plan { cars: Cars, remedies: List<Remedy?> }

// The remedy is for the load of the homes that the connections give, or they have no data.
spec fn is_planned(
  remedy: Remedy?,
  connections: [Connection],
  meters: Meters,
  seasons: Seasons,
  settings: Settings,
  timetable: Timetable,
  stock: Stock,
  cars: Cars,
) -> Bool {
  made = remedy else return have_no_data(connections, meters)
  any transformer: Transformer, site: Site {
    is_transformer_of(transformer, connections, meters, seasons, settings)
      and is_site_of(site, transformer, timetable, cars.charger)
      and is_remedy_for(made, site, seasons, stock, cars.count)
  }
}

pub fn Plan.of(league: League, request: PlanRequest) -> Plan {
  // Each transformer is tried in every interval of the period, however few have readings.
  proved require has_no_silence(league.period, league.sources.meters)

  // Each remedy is for its own row's homes and ratings, and for the cars that were asked for.
  claim if succeeds {
    Sources { meters, network, ratings, settings } = league.sources
    PlanRequest { stock, cars } = request
    result.cars == cars and result.remedies.size == league.standings.size and any whole: Timetable {
      is_timetable_of(whole, league.period, cars.hours, settings)
        and every index, standing in league.standings {
          network.by_transformer(league.period).get(standing.transformer) is some(own)
            and ratings.by_transformer.get(standing.transformer) is some(seasons)
            and is_planned(
              result.remedies[index],
              own,
              meters,
              seasons,
              settings,
              whole,
              stock,
              cars,
            )
        }
    }
  }

  PlanRequest { stock, cars } = request
  timetable = Timetable.of(league.period, cars.hours, league.sources.settings)
  remedies = league.standings.map(standing => {
    transformer = league.transformer(standing.transformer)
    if not transformer.has_data() { return none }
    present = league.sources.ratings.by_transformer[standing.transformer]
    Remedy.of(Site.of(transformer, timetable, cars.charger), present, stock, cars.count)
  })

  Plan { cars, remedies }
}
