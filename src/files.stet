// Reads the five kinds of input, each from any number of files.
import csv
import zone { Zone }
import ./connections { Connection, Network }
import ./csv_file { read_rows }
import ./input { BadInput }
import ./meters { Inbox, Meters }
import ./ratings { Ratings }
import ./stock { Stock }
import ./warning { warn }

fn each_row<T: csv.Csv + Owned>(paths: [Path], optional: [Str], handle: fn(T) fails BadInput) {
  for path in paths {
    header = read_rows<T>(path, optional, handle)

    // An optional column whose name is misspelled would otherwise be dropped in silence.
    for heading in header.unknown { warn("{path}: ignoring the column \"{heading}\"") }
  }
}

fn read_inbox(paths: [Path], local: Zone) -> Inbox {
  var inbox = Inbox()
  each_row<meters.Row>(paths, meters.optional_columns, row => inbox.add(row, local))
  inbox
}

pub fn read_meters(paths: [Path], local: Zone) -> Meters { read_inbox(paths, local).finish(local) }

pub fn read_corrections(paths: [Path], local: Zone) -> Meters {
  inbox = read_inbox(paths, local)
  inbox.finish(local) catch bad { fail BadInput { message: "--corrections: {bad.message}" } }
}

pub fn read_network(paths: [Path], local: Zone) -> Network {
  var links = List<Connection>()
  each_row<connections.Row>(paths, connections.optional_columns, row => {
    links.push(row.connection(local))
  })

  Network.of(links, local)
}

pub fn read_ratings(paths: [Path]) -> Ratings {
  var rated = Ratings()
  each_row<ratings.Row>(paths, [], row => rated.add(row))
  rated
}

pub fn read_stock(paths: [Path]) -> Stock {
  var in_stock = Stock()
  each_row<stock.Row>(paths, [], row => in_stock.add(row))
  if in_stock.by_size.is_empty() {
    fail BadInput { message: "{paths.map(path => "{path}").join(", ")}: there are no sizes" }
  }

  in_stock
}
