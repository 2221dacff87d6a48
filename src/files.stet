// Reads the input files, a row at a time.
import csv
import io
import system
import zone { Zone }
import ./connections { Connection, Network }
import ./input { BadInput }
import ./meters { Inbox, Meters }
import ./ratings { Ratings }
import ./stock { Stock }
import ./warning { warn }

// It starts on the line `line`, and the rows come after the file's first `line_count`.
data Header { headings: List<Text>, line: Int, line_count: Int }

fn bad_line(path: Path, line: Int, message: Str) -> BadInput {
  BadInput { message: "{path}:{line}: {message}" }
}

// Leaves the rows in `lines`.
fn read_header(path: Path, edit lines: io.Reader) -> Header {
  var reader = csv.named_line_reader(','), line_count = 0
  while reader.names.is_empty() {
    next = lines.read_line()
    step = if next is some(line) { reader.add_line(line) } else { reader.end() }
    if step is :invalid(kind) { fail bad_line(path, reader.line, kind.message().text()) }
    if next is none { fail BadInput { message: "{path}: there's no header" } }
    line_count += 1
  }

  Header { headings: reader.names, line: reader.line, line_count }
}

// Returns each heading's column, or none for an unknown one.
fn Header.columns(self, path: Path, known: [Text], optional: [Str]) -> List<Text?> {
  columns: List<Text?> = @headings.map(heading => {
    name = heading.trim().lower_ascii()
    if known.has(name) { name } else { none }
  })

  for column in known {
    count = columns.count(found => found == column)
    if count > 1 {
      fail bad_line(path, @line, "{column}: two headings are for this column")
    }

    if count == 0 and not optional.has(column) {
      fail bad_line(path, @line, "{column}: there's no column with this name{@hint(columns)}")
    }
  }

  columns
}

// Names the first few unknown headings, as one may be a missing column that's misspelled.
fn Header.hint(self, columns: [Text?]) -> Text {
  var unknown = List<Text>()
  for index, heading in @headings {
    if columns[index] is none { unknown.push("'{heading}'") }
  }

  if unknown.is_empty() { return "" }
  more = if unknown.size > 3 { " or some more" } else { "" }
  " (no field matches {unknown.first_items(3).join(" or ")}{more})"
}

// A reader's columns can't be renamed, so this gives one a header of our own. Any number of its
// names may be blank.
fn reader_of(columns: [Text?]) -> csv.LineReader {
  var rows = csv.named_line_reader(',')
  :need_input = rows.add_line(columns.map(column => column else "").join(","))
    else panic("no column is named twice")
  rows
}

// Passes each row to `handle`, and adds the file and the line to any complaint about it.
fn each_row<T: csv.Csv + Owned>(path: Path, optional: [Str], handle: fn(T) fails BadInput) {
  var lines = io.reader(path)
  header = read_header(path, edit lines)
  columns = header.columns(path, csv.column_names<T>(), optional)
  options = csv.RecordOptions { allow_missing: optional, trim_cells: true }
  var rows = reader_of(columns)
  {
    lines.each_line(system.no_limit, line => match rows.add_line(line) {
      :row => handle(rows.decode<T>(options))
      :need_input => {}
      :invalid(kind) => fail BadInput { message: kind.message().text() }
    })

    if rows.end() is :invalid(kind) { fail BadInput { message: kind.message().text() } }
  } catch e {
    message = match e {
      BadInput(bad) => bad.message
      csv.RecordError(bad) if bad.hint.is_empty() => "{bad.column}: {bad.message}"
      csv.RecordError(bad) => "{bad.column}: {bad.message} ({bad.hint})"
      io.Error(unreadable) => fail unreadable
    }

    // The header that `rows` was given took one line.
    fail bad_line(path, header.line_count + rows.line - 1, message)
  }

  // An optional column whose name is misspelled would otherwise be dropped in silence.
  for index, heading in header.headings {
    if columns[index] is none { warn("{path}: ignoring the column \"{heading}\"") }
  }
}

fn read_inbox(paths: [Path], local: Zone) -> Inbox {
  var inbox = Inbox()
  for path in paths {
    each_row<meters.Row>(path, meters.optional_columns, row => inbox.add(row, local))
  }

  inbox
}

pub fn read_meters(paths: [Path], local: Zone) -> Meters { read_inbox(paths, local).finish(local) }

pub fn read_corrections(paths: [Path], local: Zone) -> Meters {
  inbox = read_inbox(paths, local)
  inbox.finish(local) catch bad { fail BadInput { message: "--corrections: {bad.message}" } }
}

pub fn read_network(paths: [Path], local: Zone) -> Network {
  var links = List<Connection>()
  for path in paths {
    each_row<connections.Row>(
      path,
      connections.optional_columns,
      row => links.push(row.connection(local)),
    )
  }

  Network.of(links, local)
}

pub fn read_ratings(paths: [Path]) -> Ratings {
  var rated = Ratings()
  for path in paths { each_row<ratings.Row>(path, [], row => rated.add(row)) }
  rated
}

pub fn read_stock(paths: [Path]) -> Stock {
  var in_stock = Stock()
  for path in paths { each_row<stock.Row>(path, [], row => in_stock.add(row)) }
  if in_stock.by_size.is_empty() {
    fail BadInput { message: "{paths.map(path => "{path}").join(", ")}: there are no sizes" }
  }

  in_stock
}
