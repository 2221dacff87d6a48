// Reads one CSV file a row at a time, and says where any mistake in it is.
import csv
import io
import system
import ./header { Header }
import ./input { BadInput }

// Takes a file's lines in turn. `line` is where the header or the row that it's on begins.
type Parser {
  known: List<Text>,
  optional: [Str],
  reader: csv.LineReader = csv.named_line_reader(','),
  header: Header? = none,
  lines_read: Int = 0,
  line: Int = 0,
}

// Returns whether the line completes a row.
fn Parser.add_line(edit self, text: [u8]) -> Bool {
  @lines_read += 1
  if not @reader.is_mid_row() { @line = @lines_read }
  step = @reader.add_line(text)
  if step is :row { return true }
  check_syntax(step)
  if @header is none and not @reader.names.is_empty() { @rename_columns() }
  false
}

// csv only decodes by exact names, and only its reader of a whole text can rename columns. So the
// reader is started again with their proper names. Any number of those may be blank.
fn Parser.rename_columns(edit self) {
  header = Header.of(@reader.names, @known, @optional)
  @reader = csv.named_line_reader(',')
  :need_input = @reader.add_line(header.columns.map(column => column else "").join(","))
    else panic("no column is named twice")
  @header = header
}

fn Parser.decode<T: csv.Csv + Owned>(self) -> T {
  @reader.decode<T>(csv.RecordOptions { allow_missing: @optional, trim_cells: true }) catch bad {
    hint = if bad.hint.is_empty() { "" } else { " ({bad.hint})" }
    fail BadInput { message: "{bad.column}: {bad.message}{hint}" }
  }
}

fn check_syntax(step: csv.LineResult) {
  if step is :invalid(kind) { fail BadInput { message: kind.message().text() } }
}

// Passes each row to `handle`, and adds the file and the line to any complaint about it. Returns
// the file's header.
pub fn read_rows<T: csv.Csv + Owned>(
  path: Path,
  optional: [Str],
  handle: fn(T) fails BadInput,
) -> Header {
  var parser = Parser { known: csv.column_names<T>(), optional }
  {
    io.reader(path).each_line(system.no_limit, text => {
      if parser.add_line(text) { handle(parser.decode<T>()) }
    })

    check_syntax(parser.reader.end())
  } catch BadInput(bad) {
    fail BadInput { message: "{path}:{parser.line}: {bad.message}" }
  }

  parser.header else fail BadInput { message: "{path}: there's no header" }
}
