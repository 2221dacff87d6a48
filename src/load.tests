import ./span { Span }

fn reading_of(start_minute: Int, minutes: Int, energy: Int) -> Reading {
  Reading { span: Span { start: start_minute * 60, end: (start_minute + minutes) * 60 }, energy }
}

const one_hour = Grid { start: 0, step: 900, count: 4 }

fn nets(readings: [Reading]) -> List<Total> { add_up(readings, one_hour).map(load => load.net) }

test "longer, shorter and offset readings land on the same grid" {
  expect nets([reading_of(0, 60, 400)]) == [100, 100, 100, 100]
  expect nets([reading_of(0, 5, 1), reading_of(5, 5, 2), reading_of(10, 5, 4)]) == [7, 0, 0, 0]
  expect nets([reading_of(10, 30, 600)]) == [100, 300, 200, 0]
}

test "homes that peak at different times don't add their maximums" {
  expect nets([reading_of(0, 15, 900), reading_of(15, 15, 800)]) == [900, 800, 0, 0]
}

test "one home's solar offsets another's demand" {
  expect nets([reading_of(0, 60, 400), reading_of(0, 30, -600)]) == [-200, -200, 100, 100]
}

test "estimates are left out of the measured load" {
  estimate = Reading { ..reading_of(0, 15, 50), is_estimated: true }
  expect add_up([reading_of(0, 15, 20), estimate], one_hour)[0] == Load { net: 70, measured: 20 }
}
