// Each transformer's rating through the seasons of the year.
import csv
import time { Date }
import ./input { BadInput, Id }
import ./overload { Capacity }
import ./span { Step }

// A unit of this type is a volt-ampere.
pub type Kva = Decimal(3)
pub type Rating = Kva where 1 <= it <= 100_000, "must be from 1 to 100,000"

pub type Fraction = Decimal(3)
pub type PowerFactor = Fraction where 0.1 <= it <= 1, "must be from 0.1 to 1"

pub fn kva_text(kva: Kva) -> Text { "{kva.text().without_trailing_zeros()} kVA" }

// A season lasts until the transformer's next one starts, so no day has two ratings or none.
pub data Row { transformer: Id, season_start: Text, kva: Rating }

pub Row is csv.Csv

// A month and a day.
type DayOfYear = (Int, Int)

fn day_of_year(date: Date) -> DayOfYear { (date.month, date.day) }

data Season { start: DayOfYear, rating: Rating }

pub type Seasons { seasons: List<Season> } where not seasons.is_empty()
  // The seasons are in the order of the calendar, and no two start together.
  claim every later in 0..@seasons.size {
    every earlier in 0..later { @seasons[earlier].start < @seasons[later].start }
  }

// No season starts after this one has and by `day`, going round the new year if need be.
spec fn is_in_force(season: Season, seasons: [Season], day: DayOfYear) -> Bool {
  every other in seasons {
    if season.start <= day {
      other.start <= season.start or day < other.start
    } else {
      other.start <= season.start and day < other.start
    }
  }
}

pub fn Seasons.rating_on(self, date: Date) -> Rating {
  claim any season in @seasons {
    season.rating == result and is_in_force(season, @seasons, (date.month, date.day))
  }

  today = day_of_year(date)

  // Until the year's first season starts, the last one of the year before carries on.
  (@seasons.last_where(season => season.start <= today) else @seasons[@seasons.size - 1]).rating
}

pub type Ratings { pub readonly by_transformer: Map<Text, Seasons> = Map() }

pub fn Ratings.new() -> Ratings { Ratings {} }

spec fn seasons_of(ratings: Ratings, transformer: Str) -> [Season] {
  if ratings.by_transformer.get(transformer) is some(own) { own.seasons } else { [] }
}

// 2000 is a leap year, so it has every day.
fn date_of(season_start: Str) -> Date? { Date.parse("2000-{season_start}") }

// Returns the seasons that a transformer or a size had, if any, and one more. An exact repeat
// counts once. `owner` is what a refusal calls it.
pub fn with_season(had: read Seasons?, owner: Str, season_start: Str, rating: Rating) -> Seasons {
  date = date_of(season_start)
    else fail BadInput { message: "season_start: must be a month and a day, such as 06-01" }
  season = Season { start: day_of_year(date), rating }
  var seasons = copy had?.seasons else []
  if seasons.has(season) { return Seasons { seasons } }
  if seasons.any(other => other.start == season.start) {
    fail BadInput { message: "{owner} already has a season from {season_start}" }
  }

  seasons.push(season)
  seasons.sort_by(other => other.start)
  Seasons { seasons }
}

pub fn Ratings.add(edit self, row: Row) {
  // The row's transformer gains a season with its start and rating, unless it had just that one,
  // and nothing else changes.
  claim if succeeds {
    had = seasons_of(old self, row.transformer)
    own = seasons_of(self, row.transformer)
    any added in own {
      added.rating == row.kva
        and date_of(row.season_start) is some(date)
        and added.start == (date.month, date.day)
        and if had.has(added) { own == had } else { is_permutation(own, had + [added]) }
    }
  }

  claim every other: Text {
    other == row.transformer or seasons_of(self, other) == seasons_of(old self, other)
  }

  @by_transformer[row.transformer] =
    with_season(@by_transformer.get(row.transformer), row.transformer, row.season_start, row.kva)
}

// Returns the most energy that a transformer can carry in one interval within its rating.
pub fn capacity(rating: Rating, power_factor: PowerFactor, step: Step) -> Capacity {
  // Nothing is rounded. Both sides are in milliwatt-seconds.
  claim result * 60 == rating.units * power_factor.units * step

  rating.units * power_factor.units * (step / 60)
}
