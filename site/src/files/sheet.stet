// The rows of a CSV file, or of cells that were pasted from a spreadsheet.
import csv
import unicode

pub const max_bytes = 200_000

pub data Row { line: Size, cells: List<Text> }

pub data Problem { line: Size, message: Text }

// A file that can't be used, with all that's wrong with it.
pub data Unreadable { problems: List<Problem> }

pub fn unreadable(line: Size, message: Str) -> Unreadable {
  Unreadable { problems: [Problem { line, message }] }
}

// Returns the header and the rows below it, with their cells trimmed. Blank rows are left out.
pub fn read(text: Str) -> (Row, List<Row>) {
  if text.size > max_bytes {
    fail unreadable(1, "This is over {max_bytes / 1000} KB, which is too large.")
  }

  var rows = all_rows(text) catch e {
    fail unreadable(e.line, "This line isn't valid CSV: {e.kind.message()}.")
  }

  if rows.is_empty() { fail unreadable(1, "There's nothing here yet.") }
  header = rows.remove(0)
  (header, rows)
}

fn all_rows(text: Str) -> List<Row> {
  // Only the header decides the separator, since a name further down may have any of them in it.
  header = text.lines().first_where(line => not line.is_blank()) else ""
  separator = csv.guess_separator(header)
  repaired = csv.repair(text, separator, csv.Leniency { quotes: :allow_bare })
  var reader = csv.reader(repaired, separator), rows = List<Row>()
  while reader.next() {
    cells: List<Text> = reader.row.map(cell => unicode.trim(csv.unescape_formula(cell)))
    if cells.any(cell => not cell.is_empty()) { rows.push(Row { line: reader.line, cells }) }
  }

  rows
}
