// Reads the input files, a row at a time.
import csv
import io
import system
import zone { Zone }
import ./connections { Connection, Network }
import ./input { BadInput }
import ./meters { Inbox, Meters }
import ./ratings { Ratings }
import ./stock { Stock }
import ./warning { warn }

// An optional column whose name is misspelled would otherwise be dropped in silence.
fn warn_of_unknown_columns(path: Path, found: [Text], known: [Text]) {
  for name in found {
    if not known.has(name.trim()) { warn("{path}: ignoring the column \"{name}\"") }
  }
}

// Passes `rows` the lines up to the end of the header, or all of them if there's none.
fn read_header(edit lines: io.Reader, edit rows: csv.LineReader) {
  while rows.names.is_empty() {
    line = lines.read_line() else return
    if rows.add_line(line) is :invalid(kind) { fail BadInput { message: kind.message().text() } }
  }
}

fn check_columns(found: [Text], known: [Text], optional: [Str]) {
  for column in known {
    if not optional.has(column) and not found.any(name => name.trim() == column) {
      fail BadInput { message: "{column}: there's no column with this name" }
    }
  }
}

// Passes each row to `handle`, and adds the file and the line to any complaint about it.
fn each_row<T: csv.Csv + Owned>(path: Path, optional: [Str], handle: fn(T) fails BadInput) {
  options = csv.RecordOptions { allow_missing: optional, trim_cells: true }
  known = csv.column_names<T>()
  var lines = io.reader(path), rows = csv.named_line_reader(',')
  {
    read_header(edit lines, edit rows)
    if not rows.names.is_empty() { check_columns(rows.names, known, optional) }
    lines.each_line(system.no_limit, line => match rows.add_line(line) {
      :row => handle(rows.decode<T>(options))
      :need_input => {}
      :invalid(kind) => fail BadInput { message: kind.message().text() }
    })

    if rows.end() is :invalid(kind) { fail BadInput { message: kind.message().text() } }
  } catch e {
    message = match e {
      BadInput(bad) => bad.message
      csv.RecordError(bad) if bad.hint.is_empty() => "{bad.column}: {bad.message}"
      csv.RecordError(bad) => "{bad.column}: {bad.message} ({bad.hint})"
      io.Error(unreadable) => fail unreadable
    }

    fail BadInput { message: "{path}:{rows.line}: {message}" }
  }

  if rows.names.is_empty() { fail BadInput { message: "{path}: there's no header" } }
  warn_of_unknown_columns(path, rows.names, known)
}

fn read_inbox(paths: [Path], local: Zone) -> Inbox {
  var inbox = Inbox()
  for path in paths {
    each_row<meters.Row>(path, meters.optional_columns, row => inbox.add(row, local))
  }

  inbox
}

pub fn read_meters(paths: [Path], local: Zone) -> Meters { read_inbox(paths, local).finish(local) }

pub fn read_corrections(paths: [Path], local: Zone) -> Meters {
  inbox = read_inbox(paths, local)
  inbox.finish(local) catch bad { fail BadInput { message: "--corrections: {bad.message}" } }
}

pub fn read_network(paths: [Path], local: Zone) -> Network {
  var links = List<Connection>()
  for path in paths {
    each_row<connections.Row>(
      path,
      connections.optional_columns,
      row => links.push(row.connection(local)),
    )
  }

  Network.of(links, local)
}

pub fn read_ratings(paths: [Path]) -> Ratings {
  var rated = Ratings()
  for path in paths { each_row<ratings.Row>(path, [], row => rated.add(row)) }
  rated
}

pub fn read_stock(paths: [Path]) -> Stock {
  var in_stock = Stock()
  for path in paths { each_row<stock.Row>(path, [], row => in_stock.add(row)) }
  if in_stock.by_size.is_empty() {
    fail BadInput { message: "{paths.map(path => "{path}").join(", ")}: there are no sizes" }
  }

  in_stock
}
