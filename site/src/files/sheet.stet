// The rows of a CSV file, or of cells that were pasted from a spreadsheet.
import csv
import unicode

pub const max_bytes = 200_000

pub data Row { line: Size, cells: List<Text> }

pub data Problem { line: Size, message: Text }

// A file that can't be used, with all that's wrong with it.
pub data Unreadable { problems: List<Problem> }

pub fn unreadable(line: Size, message: Str) -> Unreadable {
  Unreadable { problems: [Problem { line, message }] }
}

// Returns the header and the rows below it, with their cells trimmed. Blank rows are left out.
// Unless they `may_wrap`, no cell can have a line break in it.
pub fn read(text: Str, may_wrap: Bool = true) -> (Row, List<Row>) {
  if text.size > max_bytes {
    fail unreadable(1, "This is over {max_bytes / 1000} KB, which is too large.")
  }

  var rows = all_rows(text, may_wrap) catch csv.ParseError(e) {
    fail unreadable(e.line, "This line isn't valid CSV: {e.kind.message()}.")
  }

  if rows.is_empty() { fail unreadable(1, "There's nothing here yet.") }
  header = rows.remove(0)
  (header, rows)
}

fn all_rows(text: Str, may_wrap: Bool) -> List<Row> {
  // Only the header decides the separator, since a name further down may have any of them in it.
  header = text.lines().first_where(line => not line.is_blank()) else ""
  separator = csv.guess_separator(header)
  repaired = csv.repair(text, separator, csv.Leniency { quotes: :allow_bare })
  var reader = csv.reader(repaired, separator), rows = List<Row>()
  while reader.next() {
    width = rows.first()?.cells.size else reader.row.size
    for column, cell in reader.row {
      if cell.has('\n') and (not may_wrap or hides_a_row(cell, column, width, separator)) {
        fail unreadable(
          reader.line,
          "A quote mark joins this row to the next. Take it out, or put the cell on one line.",
        )
      }
    }

    cells: List<Text> = reader.row.map(cell => unicode.trim(csv.unescape_formula(cell)))
    if cells.any(cell => not cell.is_empty()) { rows.push(Row { line: reader.line, cells }) }
  }

  rows
}

// Two stray quote marks in a column, such as ditto marks, make one cell of all that's between them.
// That cell starts with the rest of one row, and ends with the beginning of another.
fn hides_a_row(cell: Str, column: Int, width: Int, separator: csv.Separator) -> Bool {
  counts = cell.split('\n').list().map(line => line.bytes.count(byte => byte == separator))
  counts[0] >= width - 1 - column and counts[counts.size - 1] == column
}
