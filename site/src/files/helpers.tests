// Made-up diagrams, and a slow model of what's joined to what that looks only at the picture.
import random { Rng }
import ../rules/danger
import ../rules/plant { Plant, Point, Role, State, Step, positions }
import ../rules/warning { Mentions }
import ./diagram
import ./study { Document, Documents, Study }

// One row of a diagram's file.
pub data Mark { kind: Text, name: Text, points: List<Point> }

pub fn Mark.is_valve(self) -> Bool { @kind == "valve" or @kind == "pasteurizer" }

pub fn file_of(marks: [Mark]) -> Text {
  rows = marks.map(mark => {
    place = mark.points.map(point => "{point.x}:{point.y}").join(" ")
    "{mark.kind},{mark.name},{place}"
  })

  "Kind,Name,Place\n{rows.join("\n")}"
}

// Every point of the grid that a pen would pass over.
pub fn Mark.inked(self) -> List<Point> {
  var pen = @points[0], passed: List<Point> = [@points[0]]
  for point in @points {
    while pen != point {
      pen = Point {
        x: pen.x + (point.x - pen.x).clamp(-1, 1),
        y: pen.y + (point.y - pen.y).clamp(-1, 1),
      }

      passed.push(pen)
    }
  }

  passed
}

// Gives each run a number, which it shares with all that it's joined to, whatever they're called.
// Two are joined where one has a point on the other, unless a valve is there.
pub fn pieces(runs: [Mark], valves: [Mark]) -> List<Size> {
  var numbers = positions(runs.size)
  for a, run in runs {
    ink = run.inked().filter(point => not valves.any(valve => valve.points[0] == point))
    for b, other in runs {
      if not other.points.any(point => ink.has(point)) { continue }
      (kept, dropped) = (numbers[a], numbers[b])
      for edit number in numbers {
        if number == dropped { number = kept }
      }
    }
  }

  numbers
}

// Draws along one line of a lattice. It leaves gaps and puts in valves, and where it meets another
// line it may pass straight over, have a point, or start a new run.
fn draw_line(edit rng: Rng, edit marks: List<Mark>, nodes: [Point]) {
  var runs: List<List<Point>> = [[nodes[0]]], has_heater = false
  for i in 1..nodes.size {
    (from, to) = (nodes[i - 1], nodes[i])
    middle = Point { x: (from.x + to.x) / 2, y: (from.y + to.y) / 2 }
    last = runs.size - 1
    if rng.chance(0.2) {
      if runs[last].last() != from { runs[last].push(from) }
      runs.push([to])
      continue
    }

    if rng.chance(0.6) {
      is_heater = from.y == to.y and rng.chance(0.3)
      has_heater = has_heater or is_heater
      kind = if is_heater { "pasteurizer" } else { "valve" }
      marks.push(Mark { kind, name: "V{marks.size}", points: [middle] })
      runs[last].push(middle)
      runs.push([middle])
    }

    if i == nodes.size - 1 or rng.chance(0.5) {
      runs[runs.size - 1].push(to)
      if rng.chance(0.4) { runs.push([to]) }
    }
  }

  // The two pipes at a pasteurizer have to be drawn the same way.
  is_backward = rng.chance(0.5)
  for run in runs.filter(it => it.size > 1) {
    is_reversed = if has_heater { is_backward } else { rng.chance(0.5) }
    marks.push(Mark {
      kind: "pipe",
      name: "",
      points: if is_reversed { run.reversed() } else { run },
    })
  }
}

// Where one run starts at the end of another, it may be drawn as part of that one, round a bend.
fn with_bends(edit rng: Rng, runs: [Mark], valves: [Mark]) -> List<Mark> {
  var joined = List<Mark>()
  for run in runs {
    is_cut = valves.any(valve => valve.points[0] == run.points[0])
    if not is_cut
        and rng.chance(0.7)
        and joined.find_where(it => it.points.last() == run.points[0]) is some(at) {
      joined[at].points.extend(run.points[1..])
    } else {
      joined.push(run)
    }
  }

  joined
}

// A diagram that keeps every rule of the format, with its rows in no order.
pub fn some_diagram(edit rng: Rng, across: Size, down: Size) -> List<Mark> {
  var drawn = List<Mark>()
  for y in 0..down {
    draw_line(edit rng, edit drawn, List.filled_by(across, x => Point {
      x: 6 * x + 2,
      y: 6 * y + 2,
    }))
  }

  for x in 0..across {
    draw_line(edit rng, edit drawn, List.filled_by(down, y => Point { x: 6 * x + 2, y: 6 * y + 2 }))
  }

  cuts = drawn.filter(mark => mark.is_valve())
  var runs = with_bends(edit rng, drawn.filter(mark => not mark.is_valve()), cuts)
  for i, piece in pieces(runs, cuts) { runs[i].name = "Pipe {piece}" }

  // A valve with the same pipe on both sides would cut nothing, so it's left off.
  valves = cuts.filter(
    valve => Set.of(runs.filter(run => run.points.has(valve.points[0])).map(run => run.name)).size
      == 2
  )
  free = Set.of(runs.flat_map(run => run.points))
    .keys()
    .filter(point => not valves.any(valve => valve.points[0] == point))
  if valves.is_empty() or free.size < 4 { return some_diagram(edit rng, across, down) }

  var marks = runs + valves
  for i, point in rng.sample(free, 4) {
    roles: List<Role> = match i {
      0 => [:raw, :cleaning]
      1 => [:product, :filler]
      else => Role.all
    }

    marks.push(Mark {
      kind: roles[rng.below(roles.size)].name,
      name: "Vessel {i}",
      points: [point],
    })
  }

  rng.shuffle(edit marks)
  marks
}

// Most settings of such a plant are dangerous, so most of those are drawn again.
fn some_states(edit rng: Rng, plant: Plant) -> List<State> {
  var states = List<State>()
  for _ in plant.valves {
    states.push(if rng.chance(0.35) { :open } else { :closed })
  }

  if danger.is_safe(plant, states) or rng.chance(0.05) {
    states
  } else {
    some_states(edit rng, plant)
  }
}

fn table_of(plant: Plant, steps: [Step]) -> Text {
  rows = steps.map(step => {
    open = positions(step.states.size).filter(valve => step.states[valve] is :open)
    "{step.number},{step.name},{open.map(valve => plant.valves[valve].tag).join(" ")}"
  })

  "Step,Name,Open\n{rows.join("\n")}"
}

// The safest setting, with every valve closed and every pasteurizer hot.
pub fn shut_down(plant: Plant) -> List<State> {
  plant.valves.map(valve => if valve.kind is :pasteurizer { State.open } else { State.closed })
}

// The sample's diagram, with each of V6 and V7 where the other was. Its list of valves has changed,
// though it has the same tags.
pub fn with_tags_swapped() -> Text {
  study.sample.diagram.text.replace("V6,11:1", "V7,11:1").replace("V7,19:1", "V6,19:1")
}

// A small dairy's files, and what's in them. The tables differ by a few valves and a few steps.
pub fn some_study(edit rng: Rng) -> (Documents, Study) {
  text = file_of(some_diagram(edit rng, 3, 3))
  plant = diagram.read(text)

  // Vessels that share a pipe would make nearly every step dangerous.
  are_apart = Set.of(plant.vessels.map(vessel => vessel.pipe)).size == plant.vessels.size
  if not are_apart or not danger.is_safe(plant, shut_down(plant)) { return some_study(edit rng) }

  var written = List<Step>(), programmed = List<Step>()
  for i in 1..=5 {
    var states = some_states(edit rng, plant)
    if i == 1 or rng.chance(0.8) {
      written.push(Step { number: "{i}", name: "Job {i}", states })
    }

    for valve in rng.sample(
      positions(states.size),
      if rng.chance(0.2) { 0 } else { Size(1 + rng.below(2)) },
    ) {
      states[valve] = states[valve].opposite()
    }

    if i == 5 or rng.chance(0.8) {
      programmed.push(Step { number: "{10 * i}", name: "JOB_{i}", states })
    }
  }

  documents = Documents {
    diagram: Document { name: "Diagram", text },
    written: Document { name: "Written", text: table_of(plant, written) },
    programmed: Document { name: "Programmed", text: table_of(plant, programmed) },
  }

  (documents, Study { plant, written, programmed, mentions: Mentions {} })
}
