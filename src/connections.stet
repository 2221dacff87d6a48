// Which transformer supplied each meter, and when.
import csv
import zone { Zone }
import ./calendar
import ./input { BadInput, Id }
import ./span { Span, all_time }

// A blank `from` means that the meter always was connected, and a blank `until` that it still is.
pub data Row { meter: Id, transformer: Id, from: Text?, until: Text? = none }

pub Row is csv.Csv
pub const optional_columns = ["until"]

pub data Connection { meter: Text, transformer: Text, span: Span }

pub fn Row.connection(self, local: Zone) -> Connection {
  start = if @from is some(cell) { input.read_time("from", cell, local) } else { all_time.start }
  end = if @until is some(cell) { input.read_time("until", cell, local) } else { all_time.end }
  if end <= start { fail BadInput { message: "until: must be later than from" } }
  Connection { meter: @meter, transformer: @transformer, span: Span { start, end } }
}

// One meter's connections, in order of time.
pub type Supply { pub readonly connections: List<Connection> }
  // A meter is never on two transformers at once, or on one of them twice.
  claim every later in 0..@connections.size {
    every earlier in 0..later {
      @connections[earlier].span.end <= @connections[later].span.start
    }
  }

fn Supply.of(take connections: List<Connection>, local: Zone) -> Supply {
  connections.sort_by_int(connection => connection.span.start)
  for k in 1..connections.size {
    before = connections[k - 1]
    after = connections[k]
    if after.span.start < before.span.end {
      when = if after.span.start == all_time.start {
        "from the start"
      } else {
        "at {calendar.exact_text(after.span.start, local)}"
      }

      both = "{before.transformer} and {after.transformer}"
      fail BadInput { message: "meter {after.meter} is connected to both {both} {when}" }
    }
  }

  Supply { connections }
}

pub type Network { pub readonly supplies: Map<Text, Supply> }

pub fn Network.of(connections: [Connection], local: Zone) -> Network {
  var supplies = Map<Text, Supply>()
  for meter, own in connections.group_by(connection => connection.meter) {
    supplies[meter] = Supply.of(own, local)
  }

  Network { supplies }
}

// Returns each transformer's connections, cut down to the period. Those outside it are left out.
pub fn Network.by_transformer(self, period: Span) -> Map<Text, List<Connection>> {
  var groups = Map<Text, List<Connection>>()
  for _, supply in @supplies {
    for connection in supply.connections {
      span = connection.span.overlap(period) else continue
      groups.get_or_insert(connection.transformer, []).push(Connection { ..connection, span })
    }
  }

  groups
}

// Returns the times at which the meter had no transformer.
pub fn Network.unconnected_spans(self, meter: Str) -> List<Span> {
  supply = @supplies.get(meter) else return [all_time]
  var spans = List<Span>(), start = all_time.start
  for connection in supply.connections {
    if start < connection.span.start { spans.push(Span { start, end: connection.span.start }) }
    start = connection.span.end
  }

  if start < all_time.end { spans.push(Span { start, end: all_time.end }) }
  spans
}
