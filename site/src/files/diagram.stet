// Reads a pipe diagram. The file says only where things are, and what's joined to what is worked
// out from that, so the picture can't show one plant while the checks are made on another.
import unicode
import ../rules/picture { has_no_false_joint, is_joined_as_drawn }
import ../rules/plant { Plant }
import ./assembly { assemble, has_part }
import ./parts { Part, read_part, read_point }
import ./sheet { Problem, Row, Unreadable, unreadable }

pub const max_valves = 80
const max_points = 1000

spec fn is_titled(header: Row, row: Row) -> Bool {
  every i, cell in row.cells {
    cell == "" or (i < header.cells.size and header.cells[i] != "")
  }
}

// A row that has lost its line break would be passed over, as more cells of the row above.
fn check_titled(header: Row, row: Row) {
  claim succeeds == is_titled(header, row)
  claim if fails e { not e.problems.is_empty() }

  for i, cell in row.cells {
    if cell != "" and (i >= header.cells.size or header.cells[i] == "") {
      fail unreadable(
        row.line,
        "“{cell}” is in a column with no title. Look for a lost line break or a stray comma.",
      )
    }
  }
}

// The row below the titles can run on from them too, and then its place is one of them.
fn check_header(header: Row) {
  if unicode.name_key(header.cells[0]) != "kind" {
    fail unreadable(header.line, "The first row has to be Kind, Name, Place, Purpose.")
  }

  for title in header.cells {
    if title != "" and title.words().list().all(word => read_point(word) is not none) {
      fail unreadable(
        header.line,
        "“{title}” is a place, and not a title. Look for a lost line break.",
      )
    }
  }
}

// With no finished product, or nothing that could spoil it, every step would pass for safe.
fn check_whole(plant: Plant, line: Size) {
  if not 1 <= plant.valves.size <= max_valves {
    fail unreadable(line, "A diagram needs from 1 to {max_valves} valves.")
  }

  if not plant.vessels.any(vessel => vessel.role.is_finished) {
    fail unreadable(line, "A diagram needs a product tank or a filler.")
  }

  if not plant.vessels.any(vessel => vessel.role is :raw | :cleaning | :rinse) {
    fail unreadable(line, "A diagram needs a source of raw milk or cleaning fluid.")
  }
}

pub fn read(text: Str) -> Plant {
  claim if succeeds { is_joined_as_drawn(result) }
  claim if succeeds { has_no_false_joint(result) }

  // No row is passed over, so no valve or vessel is missing from the checks.
  claim if succeeds {
    every row in sheet.read(text, may_wrap: false).1 {
      read_part(row) returns part and has_part(result, part)
    }
  }

  // Nor is a row that has run on from the one above it, past the last title.
  claim if succeeds {
    (first, others) = sheet.read(text, may_wrap: false)
    every row in others { is_titled(first, row) }
  }

  claim if succeeds {
    1 <= result.valves.size <= 80
      and (any vessel in result.vessels { vessel.role is :product | :filler })
      and any vessel in result.vessels { vessel.role is :raw | :cleaning | :rinse }
  }

  // Its rows needn't be of one width, so a wrapped cell couldn't be told from a hidden row.
  (header, rows) = sheet.read(text, may_wrap: false)
  check_header(header)
  var parts = List<Part>(), problems = List<Problem>()
  for at, row in rows {
    invariant if problems.is_empty() {
      parts.size == at and every i, part in parts { read_part(rows[i]) returns it and it == part }
    }

    invariant if problems.is_empty() {
      every done in rows[..at] { is_titled(header, done) }
    }

    {
      check_titled(header, row)
      parts.push(read_part(row))
    } catch e {
      problems.extend(e.problems)
    }
  }

  if not problems.is_empty() { fail Unreadable { problems } }
  if parts.sum(part => part.points.size) > max_points {
    fail unreadable(header.line, "A diagram can have {max_points.with_commas()} points at most.")
  }

  plant = assemble(parts)
  check_whole(plant, header.line)
  plant
}
