// Reads one row of a pipe diagram, by itself.
import unicode
import ../rules/picture { is_straight }
import ../rules/plant { Point, Role, ValveKind }
import ./sheet { Row, unreadable }

const grid_size = 100

pub type Kind = pipe | valve(ValveKind) | vessel(Role)

// One row of the file. A pipe's points are one of its runs, and anything else has a single point.
pub type Part {
  pub readonly line: Size,
  pub readonly kind: Kind,
  pub readonly name: Text,
  pub readonly points: List<Point>,
  pub readonly purpose: Text,
}
  claim if @kind is :pipe { is_straight(@points) } else { @points.size == 1 }

// A vessel or a pasteurizer is drawn out to the squares around its point.
pub fn Part.is_wide(self) -> Bool { @kind is :vessel(_) | :valve(:pasteurizer) }

pub spec fn is_run_of(parts: [Part], name: Str, run: [Point]) -> Bool {
  any part in parts {
    part.kind is :pipe and part.name == name and part.points == run
  }
}

fn kind_named(word: Str) -> Kind? {
  match word {
    "pipe" => :pipe
    "valve" => :valve(:shutoff)
    "pasteurizer" | "pasteuriser" => :valve(:pasteurizer)
    else => :vessel(try Role.from_name(word))
  }
}

pub fn read_point(word: Str) -> Point? {
  (across, some(down)) = word.cut(':') else return none
  (x, y) = (try across.to_int(), try down.to_int())
  if 0 <= x <= grid_size and 0 <= y <= grid_size { Point { x, y } } else { none }
}

fn is_run(points: [Point]) -> Bool {
  for i in 1..points.size {
    if (points[i - 1].x == points[i].x) == (points[i - 1].y == points[i].y) { return false }
  }

  points.size >= 2
}

// A tag has a digit, so that a step table can tell it from a column such as Notes.
fn is_tag(name: Str) -> Bool {
  name.bytes.any(byte => byte.is_digit())
    and name.bytes.all(byte => byte is 'a'..='z' | 'A'..='Z' | '0'..='9' | '-' | '_' | '.')
}

pub fn read_part(row: Row) -> Part {
  claim if fails e { not e.problems.is_empty() }

  [word, name, place, ..] =
    row.cells else fail unreadable(row.line, "A row needs a kind, a name and a place.")
  kind = kind_named(unicode.name_key(word)) else fail unreadable(
    row.line,
    "“{word}” isn't a kind of part. Use pipe, valve, pasteurizer, raw, cleaning, rinse, product, filler or drain.",
  )
  points = place.words().list().map(it => {
    read_point(it) else fail unreadable(
      row.line,
      "“{it}” isn't a point such as 4:2, with each number from 0 to {grid_size}.",
    )
  })

  if name.is_empty() { fail unreadable(row.line, "This part has no name.") }
  if kind is :pipe and not is_run(points) {
    fail unreadable(
      row.line,
      "A pipe needs two or more points, each straight across from, above or below the last.",
    )
  }

  if kind is not :pipe and points.size != 1 {
    fail unreadable(row.line, "{name} needs just one point.")
  }

  if kind is :valve(_) and not is_tag(name) {
    fail unreadable(row.line, "“{name}” isn't a tag such as V1 or XV-101.")
  }

  Part { line: row.line, kind, name, points, purpose: row.cells.get(3) else "" }
}
