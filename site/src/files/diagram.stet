// Reads a pipe diagram. The file says only where things are, and what's joined to what is worked
// out from that, so the picture can't show one plant while the checks are made on another.
import unicode
import ../rules/layout { Segment }
import ../rules/picture {
  has_no_false_joint, is_between_its_pipes, is_clear, is_joined_as_drawn, is_joined_up, is_straight,
  lies_on, touches_symbol,
}
import ../rules/plant { Pipe, Plant, Point, Role, Valve, ValveKind, Vessel }
import ./sheet { Problem, Row, Unreadable, unreadable }

pub const grid_size = 100
pub const max_valves = 80
const max_points = 1000

type Kind = pipe | valve(ValveKind) | vessel(Role)

// One row of the file. A pipe's points are one of its runs, and anything else has a single point.
type Part { line: Size, kind: Kind, name: Text, points: List<Point>, purpose: Text }
  claim if @kind is :pipe { is_straight(@points) } else { @points.size == 1 }

fn kind_named(word: Str) -> Kind? {
  match word {
    "pipe" => :pipe
    "valve" => :valve(:shutoff)
    "pasteurizer" | "pasteuriser" => :valve(:pasteurizer)
    else => :vessel(try Role.from_name(word))
  }
}

fn read_point(word: Str) -> Point? {
  (across, some(down)) = word.cut(':') else return none
  (x, y) = (try across.to_int(), try down.to_int())
  if 0 <= x <= grid_size and 0 <= y <= grid_size { Point { x, y } } else { none }
}

fn is_run(points: [Point]) -> Bool {
  for i in 1..points.size {
    if (points[i - 1].x == points[i].x) == (points[i - 1].y == points[i].y) { return false }
  }

  points.size >= 2
}

// A tag has a digit, so that a step table can tell it from a column such as Notes.
fn is_tag(name: Str) -> Bool {
  name.bytes.any(byte => byte.is_digit())
    and name.bytes.all(byte => byte is 'a'..='z' | 'A'..='Z' | '0'..='9' | '-' | '_' | '.')
}

spec fn is_titled(header: Row, row: Row) -> Bool {
  every i, cell in row.cells {
    cell == "" or (i < header.cells.size and header.cells[i] != "")
  }
}

// A row that has lost its line break would be passed over, as more cells of the row above.
fn check_titled(header: Row, row: Row) {
  claim succeeds == is_titled(header, row)
  claim if fails e { not e.problems.is_empty() }

  for i, cell in row.cells {
    if cell != "" and (i >= header.cells.size or header.cells[i] == "") {
      fail unreadable(
        row.line,
        "“{cell}” is in a column with no title. Look for a lost line break or a stray comma.",
      )
    }
  }
}

// The row below the titles can run on from them too, and then its place is one of them.
fn check_header(header: Row) {
  if unicode.name_key(header.cells[0]) != "kind" {
    fail unreadable(header.line, "The first row has to be Kind, Name, Place, Purpose.")
  }

  for title in header.cells {
    if title != "" and title.words().list().all(word => read_point(word) is not none) {
      fail unreadable(
        header.line,
        "“{title}” is a place, and not a title. Look for a lost line break.",
      )
    }
  }
}

fn read_part(row: Row) -> Part {
  claim if fails e { not e.problems.is_empty() }

  [word, name, place, ..] =
    row.cells else fail unreadable(row.line, "A row needs a kind, a name and a place.")
  kind = kind_named(unicode.name_key(word)) else fail unreadable(
    row.line,
    "“{word}” isn't a kind of part. Use pipe, valve, pasteurizer, raw, cleaning, rinse, product, filler or drain.",
  )
  points = place.words().list().map(it => {
    read_point(it) else fail unreadable(
      row.line,
      "“{it}” isn't a point such as 4:2, with each number from 0 to {grid_size}.",
    )
  })

  if name.is_empty() { fail unreadable(row.line, "This part has no name.") }
  if kind is :pipe and not is_run(points) {
    fail unreadable(
      row.line,
      "A pipe needs two or more points, each straight across from, above or below the last.",
    )
  }

  if kind is not :pipe and points.size != 1 {
    fail unreadable(row.line, "{name} needs just one point.")
  }

  if kind is :valve(_) and not is_tag(name) {
    fail unreadable(row.line, "“{name}” isn't a tag such as V1 or XV-101.")
  }

  Part { line: row.line, kind, name, points, purpose: row.cells.get(3) else "" }
}

spec fn is_run_of(parts: [Part], name: Str, run: [Point]) -> Bool {
  any part in parts {
    part.kind is :pipe and part.name == name and part.points == run
  }
}

// Rows with the same name are branches of one pipe.
fn gather_pipes(parts: [Part]) -> List<Pipe> {
  claim every i, pipe in result {
    every j in 0..i { result[j].name != pipe.name }
  }

  claim every part in parts {
    if part.kind is :pipe {
      any pipe in result { pipe.name == part.name and pipe.runs.has(part.points) }
    }
  }

  claim every pipe in result {
    pipe.runs.size > 0 and every run in pipe.runs { is_run_of(parts, pipe.name, run) }
  }

  var runs = Map<Text, List<List<Point>>>()
  for at, part in parts {
    invariant every earlier in parts[..at] {
      if earlier.kind is :pipe {
        runs.get(earlier.name) is some(its_runs) and its_runs.has(earlier.points)
      }
    }

    invariant every name, its_runs in runs {
      its_runs.size > 0 and every run in its_runs { is_run_of(parts, name, run) }
    }

    if part.kind is :pipe { runs.get_or_insert(part.name, []).push(part.points) }
  }

  runs.map((name, its_runs) => Pipe { name, runs: its_runs })
}

// The pipes that touch a part. Each has to end there, or it would look cut when it isn't.
fn pipes_ending_at(pipes: [Pipe], part: Part) -> List<Size> {
  claim if fails e { not e.problems.is_empty() }
  claim if succeeds {
    (every i, pipe in pipes { result.has(i) == lies_on(part.points[0], pipe) })
      and (every k in 1..result.size { result[k - 1] < result[k] })
      and every i in result {
        i < pipes.size
          and layout.segments_at(pipes[i], part.points[0]) is [only]
          and (only.from == part.points[0] or only.to == part.points[0])
      }
  }

  at = part.points[0]
  var found = List<Size>()
  for i, pipe in pipes {
    match layout.segments_at(pipe, at) {
      [] => {}
      [only] if only.from == at or only.to == at => found.push(i)
      else =>
        fail unreadable(part.line, "{pipe.name} runs through {part.name}. A pipe has to end there.")
    }
  }

  found
}

fn place_valve(pipes: [Pipe], part: Part, kind: ValveKind) -> Valve {
  claim if fails e { not e.problems.is_empty() }
  claim if succeeds {
    is_between_its_pipes(result, pipes)
      and result.tag == part.name
      and result.kind == kind
      and result.at == part.points[0]
  }

  at = part.points[0]
  [first, second] = pipes_ending_at(pipes, part)
    else fail unreadable(part.line, "{part.name} has to be where just two pipes end.")
  (one, other) = (layout.segments_at(pipes[first], at)[0], layout.segments_at(pipes[second], at)[0])
  if kind is :pasteurizer
      and not (one.is_level() and other.is_level() and (one.to == at) != (other.to == at)) {
    fail unreadable(
      part.line,
      "A pasteurizer needs a level pipe that finishes at it, and another that starts from it.",
    )
  }

  (inlet, outlet) = if one.to == at { (first, second) } else { (second, first) }
  Valve { tag: part.name, purpose: part.purpose, kind, inlet, outlet, at }
}

// A vessel may be on a bend, so that one pipe can both fill and empty it.
fn place_vessel(pipes: [Pipe], part: Part, role: Role) -> Vessel {
  claim if fails e { not e.problems.is_empty() }
  claim if succeeds {
    result.name == part.name
      and result.role == role
      and result.at == part.points[0]
      and result.pipe < pipes.size
      and any run in pipes[result.pipe].runs { run.has(result.at) }
  }

  at = part.points[0]
  has_point_here = pipes.map(pipe => layout.corners(pipe).has(at))
  if has_point_here.count(it => it) == 1 and has_point_here.find(true) is some(pipe) {
    return Vessel { name: part.name, role, pipe, at }
  }

  fail unreadable(part.line, "{part.name} has to be on one of a pipe's points.")
}

// The points of a pipe that are joined to its first one.
fn trunk_of(pipe: Pipe) -> Set<Point> {
  claim every point in result { is_joined_up(pipe, point) }

  Set.of(layout.ways_along(pipe, pipe.runs[0][0]).keys())
}

// A pipe has to be in one piece, and may meet another only at a valve. Pipes may cross.
fn check_run(pipes: [Pipe], trunks: [Set<Point>], valves: [Point], part: Part) {
  require trunks.size == pipes.size
  claim if fails e { not e.problems.is_empty() }
  claim if succeeds {
    (every point in part.points { is_clear(point, part.name, pipes, valves) })
      and every i, pipe in pipes { pipe.name != part.name or trunks[i].has(part.points[0]) }
  }

  for i, pipe in pipes {
    if pipe.name == part.name {
      if not trunks[i].has(part.points[0]) {
        fail unreadable(part.line, "This branch has no point on the rest of {part.name}.")
      }
    } else if part.points.first_where(
      it => not valves.has(it) and not layout.segments_at(pipe, it).is_empty()
    ) is some(point) {
      fail unreadable(
        part.line,
        "{part.name} touches {pipe.name} at {point.x}:{point.y}. Put a valve there, or give them one name.",
      )
    }
  }
}

// A vessel or a pasteurizer is drawn out to the squares around its point.
fn Part.is_wide(self) -> Bool { @kind is :vessel(_) | :valve(:pasteurizer) }

// The vessels and pasteurizers that aren't on the pipe.
fn strangers_to(pipe: Pipe, parts: [Part]) -> List<Part> {
  claim every part: Part {
    result.has(part) == (parts.has(part) and part.is_wide() and not lies_on(part.points[0], pipe))
  }

  parts.filter(part => part.is_wide() and layout.segments_at(pipe, part.points[0]).is_empty())
}

spec fn keeps_off(run: [Point], others: [Part]) -> Bool {
  every other in others {
    every i in 1..run.size {
      not touches_symbol(Segment { from: run[i - 1], to: run[i] }, other.points[0])
    }
  }
}

// A pipe that touched one of its `strangers` would look joined to it.
fn check_gaps(pipes: [Pipe], strangers: [List<Part>], part: Part) {
  require strangers.size == pipes.size
  claim if fails e { not e.problems.is_empty() }
  claim if succeeds {
    every i, pipe in pipes {
      pipe.name != part.name or keeps_off(part.points, strangers[i])
    }
  }

  for at, pipe in pipes {
    if pipe.name != part.name { continue }
    for other in strangers[at] {
      for i in 1..part.points.size {
        stretch = Segment { from: part.points[i - 1], to: part.points[i] }
        if stretch.is_near(other.points[0]) {
          fail unreadable(
            part.line,
            "{part.name} comes within one square of {other.name}, but isn't joined to it. Join them, or leave a gap.",
          )
        }
      }
    }
  }
}

fn check_distinct(earlier: [Part], part: Part) {
  claim if fails e { not e.problems.is_empty() }
  claim if succeeds {
    every other in earlier { other.kind is :pipe or other.points != part.points }
  }

  for other in earlier {
    if other.kind is :pipe { continue }
    if other.points == part.points {
      fail unreadable(part.line, "{part.name} is on top of {other.name}.")
    }

    if part.kind is :valve(_) and unicode.name_key(other.name) == unicode.name_key(part.name) {
      fail unreadable(part.line, "There's already a {other.name}.")
    }
  }
}

spec fn has_part(plant: Plant, part: Part) -> Bool {
  match part.kind {
    :pipe => any pipe in plant.pipes { pipe.name == part.name and pipe.runs.has(part.points) }
    :valve(kind) => any it in plant.valves {
      it.tag == part.name and it.kind == kind and it.at == part.points[0]
    }
    :vessel(role) => any it in plant.vessels {
      it.name == part.name and it.role == role and it.at == part.points[0]
    }
  }
}

spec fn is_well_laid(pipes: [Pipe], valves: [Point], part: Part) -> Bool {
  (every point in part.points { is_clear(point, part.name, pipes, valves) })
    and every pipe in pipes { pipe.name != part.name or is_joined_up(pipe, part.points[0]) }
}

spec fn is_placed(vessel: Vessel, pipes: [Pipe], parts: [Part]) -> Bool {
  vessel.pipe < pipes.size
    and (any run in pipes[vessel.pipe].runs { run.has(vessel.at) })
    and any part in parts { part.kind is :vessel(_) and part.points[0] == vessel.at }
}

spec fn are_apart(parts: [Part]) -> Bool {
  every later in 0..parts.size {
    every earlier in 0..later {
      parts[earlier].kind is :pipe
        or parts[later].kind is :pipe
        or parts[earlier].points[0] != parts[later].points[0]
    }
  }
}

fn assemble(parts: [Part]) -> Plant {
  claim if succeeds { is_joined_as_drawn(result) }
  claim if succeeds { has_no_false_joint(result) }
  claim if succeeds {
    every part in parts { has_part(result, part) }
  }

  pipes = gather_pipes(parts)
  trunks = pipes.map(trunk_of)
  strangers = pipes.map(pipe => strangers_to(pipe, parts))
  valve_points = parts.filter(part => part.kind is :valve(_)).map(part => part.points[0])
  var valves = List<Valve>(), vessels = List<Vessel>(), problems = List<Problem>()
  for i, part in parts {
    invariant every vessel in vessels { is_placed(vessel, pipes, parts) }
    invariant if problems.is_empty() { are_apart(parts[..i]) }
    invariant if problems.is_empty() {
      every done in parts[..i] { has_part(Plant { pipes, valves, vessels }, done) }
    }

    invariant if problems.is_empty() {
      every done in parts[..i] {
        done.kind is not :pipe or is_well_laid(pipes, valve_points, done)
      }
    }

    invariant if problems.is_empty() {
      every done in parts[..i] {
        every at, pipe in pipes {
          done.kind is not :pipe or pipe.name != done.name or keeps_off(done.points, strangers[at])
        }
      }
    }

    invariant every valve in valves {
      any it in parts { it.kind == :valve(valve.kind) and it.points[0] == valve.at }
    }

    {
      if part.kind is not :pipe { check_distinct(parts[..i], part) }
      match part.kind {
        :pipe => {
          check_run(pipes, trunks, valve_points, part)
          check_gaps(pipes, strangers, part)
        }
        :valve(kind) => valves.push(place_valve(pipes, part, kind))
        :vessel(role) => vessels.push(place_vessel(pipes, part, role))
      }
    } catch e {
      problems.extend(e.problems)
    }
  }

  if not problems.is_empty() { fail Unreadable { problems } }
  prove every point in valve_points {
    any valve in valves { valve.at == point }
  }

  prove every vessel in vessels { not valve_points.has(vessel.at) }

  // No run touches a stranger to its pipe, so no pipe does.
  prove every pipe in pipes {
    every part in parts {
      not part.is_wide() or picture.is_on_or_clear_of(pipe, part.points[0])
    }
  }

  proof picture.checks_suffice(Plant { pipes, valves, vessels }, valve_points)
  Plant { pipes, valves, vessels }
}

// With no finished product, or nothing that could spoil it, every step would pass for safe.
fn check_whole(plant: Plant, line: Size) {
  if not 1 <= plant.valves.size <= max_valves {
    fail unreadable(line, "A diagram needs from 1 to {max_valves} valves.")
  }

  if not plant.vessels.any(vessel => vessel.role.is_finished) {
    fail unreadable(line, "A diagram needs a product tank or a filler.")
  }

  if not plant.vessels.any(vessel => vessel.role is :raw | :cleaning | :rinse) {
    fail unreadable(line, "A diagram needs a source of raw milk or cleaning fluid.")
  }
}

pub fn read(text: Str) -> Plant {
  claim if succeeds { is_joined_as_drawn(result) }
  claim if succeeds { has_no_false_joint(result) }

  // No row is passed over, so no valve or vessel is missing from the checks.
  claim if succeeds {
    every row in sheet.read(text, may_wrap: false).1 {
      read_part(row) returns part and has_part(result, part)
    }
  }

  // Nor is a row that has run on from the one above it, past the last title.
  claim if succeeds {
    (first, others) = sheet.read(text, may_wrap: false)
    every row in others { is_titled(first, row) }
  }

  claim if succeeds {
    1 <= result.valves.size <= 80
      and (any vessel in result.vessels { vessel.role is :product | :filler })
      and any vessel in result.vessels { vessel.role is :raw | :cleaning | :rinse }
  }

  // Its rows needn't be of one width, so a wrapped cell couldn't be told from a hidden row.
  (header, rows) = sheet.read(text, may_wrap: false)
  check_header(header)
  var parts = List<Part>(), problems = List<Problem>()
  for at, row in rows {
    invariant if problems.is_empty() {
      parts.size == at and every i, part in parts { read_part(rows[i]) returns it and it == part }
    }

    invariant if problems.is_empty() {
      every done in rows[..at] { is_titled(header, done) }
    }

    {
      check_titled(header, row)
      parts.push(read_part(row))
    } catch e {
      problems.extend(e.problems)
    }
  }

  if not problems.is_empty() { fail Unreadable { problems } }
  if parts.sum(part => part.points.size) > max_points {
    fail unreadable(header.line, "A diagram can have {max_points.with_commas()} points at most.")
  }

  plant = assemble(parts)
  check_whole(plant, header.line)
  plant
}
