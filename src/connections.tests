import ./helpers { at, between, chicago }

fn network_of(rows: Str) -> Network {
  decoded = csv.decode<Row>("meter,transformer,from,until\n{rows}", ',')
  Network.of(decoded.map(row => row.connection(chicago())), chicago())
}

test "a meter can move on the day that its old connection ends" {
  network = network_of("A,T2,2026-07-10,\nA,T1,,2026-07-10\nB,T3,2020-01-01,2026-07-01")
  groups = network.by_transformer(between("2026-07-01", "2026-08-01"))
  expect groups.map((name, group) => (name, group.map(connection => connection.span))) == [
    ("T1", [between("2026-07-01", "2026-07-10")]),
    ("T2", [between("2026-07-10", "2026-08-01")]),
  ]
  expect network.unconnected_spans("A").is_empty()
}

test "a meter can't be on two transformers at once" {
  expect network_of("A,T1,2026-01-01,\nA,T2,2026-07-10,") fails BadInput {
    message: "meter A is connected to both T1 and T2 at 2026-07-10T00:00:00-05:00",
  }

  expect network_of("A,T1,,\nA,T2,,") fails BadInput {
    message: "meter A is connected to both T1 and T2 from the start",
  }
}

test "a connection has to end after it begins" {
  expect network_of("A,T1,2026-07-10,2026-07-10") fails BadInput { .. }
}

test "a meter is unconnected before, between and after its connections" {
  network = network_of("A,T1,2026-01-01,2026-02-01\nA,T1,2026-03-01,2026-04-01")
  expect network.unconnected_spans("A") == [
    Span { start: all_time.start, end: at("2026-01-01") },
    between("2026-02-01", "2026-03-01"),
    Span { start: at("2026-04-01"), end: all_time.end },
  ]
  expect network.unconnected_spans("unknown") == [all_time]
}
