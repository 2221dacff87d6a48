// Matches a file's headings to the columns that its rows need, whatever their capitals.
import ./input { BadInput }

// `columns` has each heading's column, or none. `unknown` has the headings with none, as written.
pub data Header { columns: List<Text?>, unknown: List<Text> }

pub fn Header.of(headings: [Text], known: [Text], optional: [Str]) -> Header {
  var header = Header { columns: [], unknown: [] }
  for heading in headings {
    name = heading.trim().lower_ascii()
    column = known.first_where(it => it == name)
    header.columns.push(column)
    if column is none { header.unknown.push(heading) }
  }

  for column in known {
    count = header.columns.count(found => found == column)
    if count > 1 {
      fail BadInput { message: "{column}: two headings are for this column" }
    }

    if count == 0 and not optional.has(column) {
      fail BadInput { message: "{column}: there's no column with this name{hint(header.unknown)}" }
    }
  }

  header
}

// Names the first few unknown headings, as one may be a missing column that's misspelled.
fn hint(unknown: [Text]) -> Text {
  if unknown.is_empty() { return "" }
  first_few = unknown.first_items(3).map(heading => "'{heading}'").join(" or ")
  more = if unknown.size > 3 { " or some more" } else { "" }
  " (no field matches {first_few}{more})"
}
