// Reads the rows of any of the team's CSV files, as records whose fields name the columns.
import csv
import io
import unicode
import ../bad_file { BadFile }

pub type Filled = Text where not unicode.trim(it).is_empty(), "can't be blank"

// This trims only ASCII spaces, so the cells that get compared are trimmed again.
const cell_options = csv.RecordOptions {
  allow_missing: ["company", "location", "pay", "description"],
  trim_cells: true,
}

pub fn read_rows<T: csv.Csv + Owned>(folder: Path, name: Str) -> List<T> {
  var rows = List<T>()
  each_row<T>(folder, name, (take row, _) => rows.push(row))
  rows
}

// Hands over one row at a time, with the line that it starts on.
pub fn each_row<T: csv.Csv + Owned>(folder: Path, name: Str, handle: fn(take T, Size)) {
  text = io.read_text("{folder}/{name}")
  {
    var reader = row_reader<T>(name, text)
    while next_row<T>(edit reader) is some(row) { handle(row, reader.line) }
  } catch e {
    match e {
      BadFile(bad) => fail bad
      csv.ParseError(error) => fail BadFile { name, reason: "{error}" }
      csv.RecordError(error) => fail BadFile { name, reason: "{error}" }
    }
  }
}

// Finds T's columns whatever capitals and spaces their headings have. Other headings are left as
// they are, so "notes" and "Notes" don't clash.
fn row_reader<T: csv.Csv + Owned>(name: Str, text: Str) -> csv.Reader {
  columns = csv.column_names<T>()
  var top = csv.reader(text, ',')
  _ = top.next()
  for column in columns {
    if top.row.count(heading => plain_heading(heading) == column) > 1 {
      fail BadFile { name, reason: "two columns are headed \"{column}\"" }
    }
  }

  var reader = csv.named_reader(text, ',')
  reader.rename_columns(heading => {
    if columns.has(plain_heading(heading)) { plain_heading(heading) } else { heading }
  })

  // This refuses a missing column even if there are no rows, and gives the headings' own line.
  var headings = "\n".repeat(top.line - 1)
  csv.add_exact_row(edit headings, reader.names, ',')
  _ = csv.decode<T>(headings, ',', cell_options)
  reader
}

fn next_row<T: csv.Csv + Owned>(edit reader: csv.Reader) -> T? {
  while reader.next() {
    // A spreadsheet saves a blank row as commas.
    if reader.row.any(cell => not cell.is_empty()) { return reader.decode<T>(cell_options) }
  }

  none
}

fn plain_heading(heading: Str) -> Text { unicode.trim(heading).lower_ascii() }
