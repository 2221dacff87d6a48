// Chooses what to do about one transformer.
import ./charging { CarCount }
import ./ratings { Seasons, kva_text }
import ./site { Site, fits, is_room_of, no_estimate_adds_room }
import ./stock { Nameplate, Stock }

pub type Advice = keep | order(Nameplate) | split

pub fn Advice.label(self) -> Text {
  match self {
    :keep => "keep"
    :order(size) => kva_text(size)
    :split => "split"
  }
}

// How the transformer would fare on the advised ratings. `loading` is in millionths.
pub data Forecast { room: CarCount, loading: i128 }

// `room_now` is none if it's overloaded as it is, and `forecast` is none for a split.
pub data Remedy {
  room_now: CarCount?,
  advice: Advice,
  forecast: Forecast?,
  measured_advice: Advice,
}

pub fn Remedy.rests_on_estimates(self) -> Bool { @advice != @measured_advice }

// The advised ratings have room for the cars, and none that was passed over has.
spec fn is_advice_for(
  advice: Advice,
  site: Site,
  present: Seasons,
  stock: Stock,
  cars: Int,
) -> Bool {
  match advice {
    :keep => fits(site, present, cars)
    :order(size) => not fits(site, present, cars)
      and stock.by_size.get(size) is some(advised)
      and fits(site, advised, cars)
      and every other, seasons in stock.by_size { other >= size or not fits(site, seasons, cars) }
    :split => not fits(site, present, cars)
      and every _, seasons in stock.by_size { not fits(site, seasons, cars) }
  }
}

// Keeping asks the least, then each size in turn, and then a split.
spec fn asks_as_much(advice: Advice, other: Advice) -> Bool {
  other is :keep
    or advice is :split
    or (advice is :order(size) and other is :order(other_size) and size >= other_size)
}

// A larger size needn't have higher ratings, so each is tried in turn.
fn advise(site: Site, present: Seasons, stock: Stock, cars: CarCount) -> Advice {
  claim is_advice_for(result, site, present, stock, cars)

  if site.has_room(present, cars) { return :keep }
  for size in stock.by_size.keys().sorted() {
    if site.has_room(stock.by_size[size], cars) { return :order(size) }
  }

  :split
}

fn forecast_on(seasons: Seasons, site: Site, cars: CarCount) -> Forecast {
  Forecast {
    room: site.room(seasons) else panic("the advised ratings have room"),
    loading: site.peak_loading(seasons, cars),
  }
}

pub spec fn is_remedy_for(
  remedy: Remedy,
  site: Site,
  present: Seasons,
  stock: Stock,
  cars: Int,
) -> Bool {
  is_room_of(remedy.room_now, site, present)
    and is_advice_for(remedy.advice, site, present, stock, cars)
    and is_advice_for(remedy.measured_advice, site.without_estimates(), present, stock, cars)
    and match remedy.advice {
      :keep => remedy.forecast is some(after) and is_room_of(after.room, site, present)
      :order(size) => remedy.forecast is some(after)
        and stock.by_size.get(size) is some(advised)
        and is_room_of(after.room, site, advised)
      :split => remedy.forecast is none
    }
}

pub fn Remedy.of(site: Site, present: Seasons, stock: Stock, cars: CarCount) -> Remedy {
  claim is_remedy_for(result, site, present, stock, cars)

  // Nobody is told to keep or order a transformer with too little room.
  claim if result.forecast is some(after) { after.room >= cars }

  // No estimate talks the advice down.
  claim asks_as_much(result.advice, result.measured_advice)

  proof no_estimate_adds_room(site, present, cars)
  prove every _, seasons in stock.by_size {
    if fits(site, seasons, cars) { fits(site.without_estimates(), seasons, cars) }
  }

  advice = advise(site, present, stock, cars)
  Remedy {
    room_now: site.room(present),
    advice,
    forecast: match advice {
      :keep => forecast_on(present, site, cars)
      :order(size) => forecast_on(stock.by_size[size], site, cars)
      :split => none
    },
    measured_advice: advise(site.without_estimates(), present, stock, cars),
  }
}
