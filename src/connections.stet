// Which transformer supplied each meter, and when.
import csv
import zone { Zone }
import ./calendar
import ./input { BadInput, Id, is_time_in }
import ./span { Span, all_time, includes, is_overlap_of, meets }

// A blank `from` means that the meter always was connected, and a blank `until` that it still is.
pub data Row { meter: Id, transformer: Id, from: Text?, until: Text? = none }

pub Row is csv.Csv
pub const optional_columns = ["until"]

pub data Connection { meter: Text, transformer: Text, span: Span }

spec fn is_limit(instant: Int, cell: Text?, if_blank: Int, local: Zone) -> Bool {
  if cell is some(text) { is_time_in(text, instant, local) } else { instant == if_blank }
}

pub fn Row.connection(self, local: Zone) -> Connection {
  claim if succeeds {
    result.meter == @meter
      and result.transformer == @transformer
      and is_limit(result.span.start, @from, all_time.start, local)
      and is_limit(result.span.end, @until, all_time.end, local)
  }

  start = if @from is some(cell) { input.read_time("from", cell, local) } else { all_time.start }
  end = if @until is some(cell) { input.read_time("until", cell, local) } else { all_time.end }
  if end <= start { fail BadInput { message: "until: must be later than from" } }
  Connection { meter: @meter, transformer: @transformer, span: Span { start, end } }
}

// One meter's connections, in order of time.
pub type Supply { pub readonly connections: List<Connection> }
  // A meter is never on two transformers at once, or on one of them twice.
  claim every later in 0..@connections.size {
    every earlier in 0..later {
      @connections[earlier].span.end <= @connections[later].span.start
    }
  }

// Drops exact repeats, and refuses any other overlap.
fn Supply.of(take connections: List<Connection>, local: Zone) -> Supply {
  claim if succeeds {
    every connection in old connections { result.connections.has(connection) }
  }

  claim if succeeds {
    every connection in result.connections { (old connections).has(connection) }
  }

  // Only connections that disagree about some moment are refused.
  claim if fails {
    any a in old connections {
      any b in old connections { a != b and meets(a.span, b.span) }
    }
  }

  connections.sort_by_int(connection => connection.span.start)
  connections.dedup()
  for k in 1..connections.size {
    before = connections[k - 1]
    after = connections[k]
    if after.span.start < before.span.end {
      when = if after.span.start == all_time.start {
        "from the start"
      } else {
        "at {calendar.exact_text(after.span.start, local)}"
      }

      both = "{before.transformer} and {after.transformer}"
      fail BadInput { message: "meter {after.meter} is connected to both {both} {when}" }
    }
  }

  Supply { connections }
}

pub type Network { pub readonly supplies: Map<Text, Supply> }
  claim every meter, supply in @supplies {
    every connection in supply.connections { connection.meter == meter }
  }

spec fn connections_of(network: Network, meter: Str) -> [Connection] {
  if network.supplies.get(meter) is some(supply) { supply.connections } else { [] }
}

pub fn Network.of(connections: [Connection], local: Zone) -> Network {
  // No connection is lost or invented.
  claim if succeeds {
    every connection in connections { connections_of(result, connection.meter).has(connection) }
  }

  claim if succeeds {
    every _, supply in result.supplies {
      every connection in supply.connections { connections.has(connection) }
    }
  }

  var supplies = Map<Text, Supply>()
  by_meter = connections.group_by(connection => connection.meter)
  for meter, own in by_meter {
    invariant every connection in connections {
      _rest.has(connection.meter)
        or (supplies.get(connection.meter) is some(supply) and supply.connections.has(connection))
    }

    supplies[meter] = Supply.of(own, local)
  }

  Network { supplies }
}

spec fn is_cut_to(part: Connection, whole: Connection, period: Span) -> Bool {
  part.meter == whole.meter
    and part.transformer == whole.transformer
    and is_overlap_of(part.span, whole.span, period)
}

// Each connection of the period is in its own transformer's group, and the groups have no others.
pub spec fn are_groups_of(
  groups: Map<Text, List<Connection>>,
  network: Network,
  period: Span,
) -> Bool {
  (every name, group in groups {
    every part in group {
      part.transformer == name
        and any whole in connections_of(network, part.meter) { is_cut_to(part, whole, period) }
    }
  })
    and every _, supply in network.supplies {
      every whole in supply.connections { is_grouped(whole, groups, period) }
    }
}

spec fn is_grouped(whole: Connection, groups: Map<Text, List<Connection>>, period: Span) -> Bool {
  if not meets(whole.span, period) { return true }
  group = groups.get(whole.transformer) else return false
  any part in group { is_cut_to(part, whole, period) }
}

// Returns each transformer's connections, cut down to the period. Those outside it are left out.
pub fn Network.by_transformer(self, period: Span) -> Map<Text, List<Connection>> {
  claim are_groups_of(result, self, period)

  var groups = Map<Text, List<Connection>>()
  for _, supply in @supplies {
    for connection in supply.connections {
      span = connection.span.overlap(period) else continue
      groups.get_or_insert(connection.transformer, []).push(Connection { ..connection, span })
    }
  }

  groups
}

// Returns the times at which the meter had no transformer.
pub fn Network.unconnected_spans(self, meter: Str) -> List<Span> {
  claim every instant in all_time.start..all_time.end {
    (any span in result { includes(span, instant) })
      != any connection in connections_of(self, meter) { includes(connection.span, instant) }
  }

  supply = @supplies.get(meter) else return [all_time]
  var spans = List<Span>(), start = all_time.start
  for done, connection in supply.connections {
    invariant start
      == if done == 0 { all_time.start } else { supply.connections[done - 1].span.end }
    invariant every span in spans { span.end <= start }
    invariant every instant in all_time.start..start {
      (any span in spans { includes(span, instant) })
        != any k in 0..done { includes(supply.connections[k].span, instant) }
    }

    if start < connection.span.start { spans.push(Span { start, end: connection.span.start }) }
    start = connection.span.end
  }

  if start < all_time.end { spans.push(Span { start, end: all_time.end }) }
  spans
}
