import ./helpers { at, history_of, hourly, wh }
import ./span { all_time }

fn home_of(meter: Str, start: Str, kwh: [Int]) -> Home {
  Home.of(meter, [all_time], history_of(hourly(start, kwh)))
}

// It's rated for 10 kVA in May, and 8 kVA from June.
fn transformer_of(take homes: List<Home>) -> Transformer {
  Transformer.of(homes, Grid { start: 0, step: 3600, count: 1 }, 1, instant => {
    if instant < at("2026-06-01") { 10 } else { 8 }
  })
}

test "each interval has its homes' load, and the rating of its season" {
  homes = [home_of("A", "2026-05-31 23:00", [4, 1]), home_of("B", "2026-05-31 23:30", [6])]
  expect transformer_of(homes).slots.map(slot => (slot.load.net, slot.capacity))
    == [(wh(7000), wh(10_000)), (wh(4000), wh(8000))]
}

test "there's no load to show without readings" {
  transformer = transformer_of([home_of("A", "2026-05-31", [])])
  expect not transformer.has_data() and transformer.slots.is_empty() and transformer.homes.size == 1
}
