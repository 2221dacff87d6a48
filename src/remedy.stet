// Chooses what to do about one transformer.
import ./charging { CarCount }
import ./ratings { Seasons, kva_text }
import ./site { Site }
import ./stock { Nameplate, Stock }

pub type Advice = keep | order(Nameplate) | split

pub fn Advice.label(self) -> Text {
  match self {
    :keep => "keep"
    :order(size) => kva_text(size)
    :split => "split"
  }
}

// How the transformer would fare on the advised ratings. `loading` is in millionths.
pub data Outcome { room: CarCount, loading: i128 }

// `room_now` is none if it's overloaded as it is, and `outcome` is none for a split.
pub data Remedy { room_now: CarCount?, advice: Advice, outcome: Outcome?, measured_advice: Advice }

pub fn Remedy.rests_on_estimates(self) -> Bool { @advice != @measured_advice }

// A larger size needn't have higher ratings, so each is tried in turn.
fn advise(site: Site, present: Seasons, stock: Stock, cars: CarCount) -> Advice {
  if site.has_room(present, cars) { return :keep }
  for size in stock.by_size.keys().sorted() {
    if site.has_room(stock.by_size[size], cars) { return :order(size) }
  }

  :split
}

fn outcome_on(seasons: Seasons, site: Site, cars: CarCount) -> Outcome {
  Outcome {
    room: site.room(seasons) else panic("the advised ratings have room"),
    loading: site.peak_loading(seasons, cars),
  }
}

pub fn Remedy.of(site: Site, present: Seasons, stock: Stock, cars: CarCount) -> Remedy {
  advice = advise(site, present, stock, cars)
  Remedy {
    room_now: site.room(present),
    advice,
    outcome: match advice {
      :keep => outcome_on(present, site, cars)
      :order(size) => outcome_on(stock.by_size[size], site, cars)
      :split => none
    },
    measured_advice: advise(site.without_estimates(), present, stock, cars),
  }
}
