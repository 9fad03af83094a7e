import random { Rng }
import ../rules/danger
import ../rules/plant { Point, Valve }
import ./helpers { Mark, file_of, pieces, some_diagram }
import ./step_table
import ./study

const plain = """
  Kind,Name,Place,Purpose
  raw,Silo,0:0
  pipe,Out,4:0 8:0
  pipe,In,0:0 4:0
  pasteurizer,V1,4:0,Hot water
  product,Tank,8:0
  """

fn problems_in(text: Str) -> List<Text> {
  _ = read(text) catch e { return e.problems.map(it => "{it.line}: {it.message}") }
  []
}

fn problems_adding(rows: Str) -> List<Text> { problems_in("{plain}\n{rows}") }

test "what's joined to what comes from where things are" {
  plant = read(plain)
  expect plant.valves == [
    Valve {
      tag: "V1",
      purpose: "Hot water",
      kind: :pasteurizer,
      inlet: 1,
      outlet: 0,
      at: Point { x: 4, y: 0 },
    },
  ]
  expect plant.vessels.map(vessel => plant.pipes[vessel.pipe].name) == ["In", "Out"]
}

test "a pasteurizer faces the way that its pipes are drawn" {
  backward = read(plain.replace("4:0 8:0", "8:0 4:0").replace("0:0 4:0", "4:0 0:0"))
  expect backward.pipes[backward.valves[0].inlet].name == "Out"
  expect problems_in(plain.replace("4:0 8:0", "8:0 4:0"))
    == ["5: A pasteurizer needs a level pipe that finishes at it, and another that starts from it."]
}

test "a pasteurizer can be spelled as it is in New Zealand" {
  expect read(plain.replace("pasteurizer", "Pasteuriser")) == read(plain)
}

test "a branch has to join its own pipe" {
  expect problems_adding("pipe,In,2:0 2:3") == []
  expect problems_adding("pipe,In,2:1 2:3") == ["7: This branch has no point on the rest of In."]
}

test "pipes may cross, but not touch without a valve" {
  expect problems_adding("pipe,In,2:0 2:3\npipe,Other,1:2 3:2") == []
  expect problems_adding("pipe,In,2:0 2:3 6:3 6:0")
    == ["7: In touches Out at 6:0. Put a valve there, or give them one name."]
}

test "a valve has to cut a pipe in two" {
  expect problems_adding("valve,V2,2:0") == ["7: In runs through V2. A pipe has to end there."]
  expect problems_adding("valve,V2,9:9") == ["7: V2 has to be where just two pipes end."]
}

test "a vessel is at a pipe's end or on a bend" {
  expect problems_adding("pipe,Out,6:0 6:3 8:3\ndrain,Drain,6:3") == []
  expect problems_adding("drain,Drain,9:9") == ["7: Drain has to be on one of a pipe's points."]
}

fn sample_with(row: Str) -> Text { study.sample.diagram.text + row }

test "a pipe that's drawn into the wall of a tank or a pasteurizer is refused" {
  (name, place, other) = each(
    ("Transfer line", "22:1 30:1 30:5", "Product tank"),
    ("Transfer line", "22:1 31:1 31:9", "Product tank"),
    ("Transfer line", "22:1 31:1 31:5", "Product tank"),
    ("Bypass", "13:1 13:5", "V2"),
  )

  expect problems_in(sample_with("pipe,{name},{place}")) == [
    "49: {name} comes within one square of {other}, but isn't joined to it. Join them, or leave a gap.",
  ]
}

test "a pipe that stops further off is a dead end, and one may pass close by a valve" {
  plant = read(sample_with("pipe,Transfer line,22:1 {each("30:1 30:4", "32:1 32:9", "27:1 27:5")}"))
  wash = step_table.read(plant, "Step,Open\n1,V9 V11 V13 V14").steps[0]
  expect danger.is_safe(plant, wash.states)
}

test "no two valves share a tag or a place" {
  expect problems_adding("valve,v1,9:9") == ["7: There's already a V1."]
  expect problems_adding("valve,V2,4:0") == ["7: V2 is on top of V1."]
}

test "each row that's badly laid out is listed once, in the file's order" {
  expect problems_adding("drain,Drain,9:9\npipe,In,6:0 6:3\nvalve,V1,9:9\npipe,Out,2:0 2:1 3:1")
    == [
      "7: Drain has to be on one of a pipe's points.",
      "8: In touches Out at 6:0. Put a valve there, or give them one name.",
      "9: There's already a V1.",
      "10: This branch has no point on the rest of Out.",
    ]
}

test "two ditto marks don't hide the tank between them" {
  expect problems_adding("pipe,Out,6:0 6:3 8:3\nproduct,Vat 1,6:3,\"\nproduct,Vat 2,8:3,\"")
    == ["8: A quote mark joins this row to the next. Take it out, or put the cell on one line."]
}

// The file with as many cells in each row as in its first, as a spreadsheet saves it.
fn padded(text: Str) -> Text {
  commas = text.lines().map(line => line.bytes.count(byte => byte == ','))
  List.filled_by(commas.size, i => text.lines()[i] + ",".repeat(commas[0] - commas[i])).join("\n")
}

const untitled = "is in a column with no title. Look for a lost line break or a stray comma."

test "a lost line break doesn't drop the product tank" {
  saved = padded(study.sample.diagram.text).replace(
    "Kind,Name,Place,Purpose",
    each("Kind,Name,Place,Purpose", "Kind,Name,Place,Purpose,,,"),
  )
  expect read(saved) == read(study.sample.diagram.text)
  expect problems_in(saved.replace("\nproduct,", "product,")) == ["4: “Product tank” {untitled}"]
}

test "nor does one that's lost after the titles drop the first part" {
  expect problems_in(study.sample.diagram.text.replace("Purpose\n", "Purpose"))
    == ["1: “2:6” is a place, and not a title. Look for a lost line break."]
}

test "a row may end in empty cells, but not in text that has no title" {
  sample = study.sample.diagram.text
  expect problems_in(sample.replace("Silo outlet", "Silo outlet, north"))
    == ["11: “north” {untitled}"]
  expect read(sample.replace("Silo outlet", "Silo outlet,,")) == read(sample)
  expect read(
    sample.replace("Purpose", "Purpose,Notes").replace("Silo outlet", "Silo outlet, north")
  ) == read(sample)
}

test "every row that can't be read is listed" {
  expect problems_adding(
    "pump,P1,1:1\npipe,A,1:1 2:2\npipe,B,1:101 1:2\nvalve,Open,1:1\nvalve,V2\ndrain,,1:1\ndrain,D,"
  )
    == [
      "7: “pump” isn't a kind of part. Use pipe, valve, pasteurizer, raw, cleaning, rinse, product, filler or drain.",
      "8: A pipe needs two or more points, each straight across from, above or below the last.",
      "9: “1:101” isn't a point such as 4:2, with each number from 0 to 100.",
      "10: “Open” isn't a tag such as V1 or XV-101.",
      "11: A row needs a kind, a name and a place.",
      "12: This part has no name.",
      "13: D needs just one point.",
    ]
}

test "a diagram on which nothing could go wrong is refused" {
  expect problems_in(plain.replace("product", "drain"))
    == ["1: A diagram needs a product tank or a filler."]
  expect problems_in(plain.replace("raw", "drain"))
    == ["1: A diagram needs a source of raw milk or cleaning fluid."]
  expect problems_in("Kind,Name,Place") == ["1: A diagram needs from 1 to 80 valves."]
  expect problems_in("Step,Open\n1,V1")
    == ["1: The first row has to be Kind, Name, Place, Purpose."]
}

// One straight line from a silo to a tank, cut by this many valves.
fn line_of_valves(count: Int) -> Text {
  rows = List.filled_by(count - 1, i => "valve,V{i},{i + 2}:0\npipe,P{i},{i + 2}:0 {i + 3}:0")
  last = "valve,V{count},{count + 1}:0\npipe,Out,{count + 1}:0 {count + 3}:0"
  "Kind,Name,Place\nraw,Silo,0:0\npipe,In,0:0 2:0\n{rows.join("\n")}\n{last}\nproduct,Tank,{count + 3}:0"
}

test "the most valves" {
  expect read(line_of_valves(80)).valves.size == 80
  expect problems_in(line_of_valves(81)) == ["1: A diagram needs from 1 to 80 valves."]
}

test "the most points, nearly all of them on the branches of one pipe" {
  spines = List.filled_by(5, i => "pipe,Comb,0:{10 * i + 10} 100:{10 * i + 10}")
  teeth = List.filled_by(490, i => {
    (x, y) = (i % 98 + 1, 10 * (i / 98) + 10)
    "pipe,Comb,{x}:{y} {x}:{y + 2}"
  })

  comb = "pipe,Comb,0:10 0:30 0:50\n{(spines + teeth).join("\n")}"
  expect problems_adding(comb) == []
  expect problems_adding("{comb}\ndrain,Drain,0:50")
    == ["1: A diagram can have 1,000 points at most."]
}

type Near = Int where 0 <= it <= 8
type Word = pipe | valve | pasteurizer | drain

test "no jumble of parts makes the reader panic" (rows: List<(Word, Near, List<(Near, Near)>)>) {
  lines = rows.map(
    ((
      word,
      number,
      points,
    )) => "{word.name},V{number},{points.map(it => "{it.0}:{it.1}").join(" ")}"
  )
  _ = problems_adding(lines.join("\n"))
}

// The plant has each part of the picture, joined just as the picture shows it.
fn expect_as_drawn(plant: Plant, marks: [Mark]) {
  (runs, valves) =
    (marks.filter(mark => mark.kind == "pipe"), marks.filter(mark => mark.is_valve()))
  numbers = pieces(runs, valves)
  for a, run in runs {
    for b, other in runs {
      expect (run.name == other.name) == (numbers[a] == numbers[b])
    }
  }

  expect plant.pipes.map(pipe => pipe.name).sorted()
    == Set.of(runs.map(run => run.name)).keys().sorted()
  for pipe in plant.pipes {
    expect pipe.runs == runs.filter(run => run.name == pipe.name).map(run => run.points)
  }

  expect plant.valves.map(valve => (valve.tag, valve.at))
    == valves.map(mark => (mark.name, mark.points[0]))
  for i, valve in plant.valves {
    (inlet, outlet) = (plant.pipes[valve.inlet].name, plant.pipes[valve.outlet].name)
    expect inlet != outlet and names_at(runs, valve.at) == [inlet, outlet].sorted()
    expect (valve.kind is :pasteurizer) == (valves[i].kind == "pasteurizer")
    if valve.kind is :pasteurizer {
      expect runs.any(run => run.name == inlet and run.points.last() == valve.at)
      expect runs.any(run => run.name == outlet and run.points.first() == valve.at)
    }
  }

  vessels = marks.filter(mark => mark.kind != "pipe" and not mark.is_valve())
  expect plant.vessels.map(it => Mark { kind: it.role.name, name: it.name, points: [it.at] })
    == vessels
  for vessel in plant.vessels {
    expect names_at(runs, vessel.at) == [plant.pipes[vessel.pipe].name]
  }
}

fn names_at(runs: [Mark], point: Point) -> List<Text> {
  Set.of(runs.filter(run => run.inked().has(point)).map(run => run.name)).keys().sorted()
}

test "a well-drawn diagram is read, and joined as it's drawn" (seed: u64) {
  var rng = random.new(seed)
  marks = some_diagram(edit rng, 4, 3)
  expect_as_drawn(read(file_of(marks)), marks)
}

type Slip = drop | rename | reverse | shift | copy_elsewhere | stretch

fn make_slip(edit rng: Rng, edit marks: List<Mark>, slip: Slip) {
  (at, other) = (rng.below(marks.size), copy marks[rng.below(marks.size)])
  distance = 3 * rng.between(-2, 2)
  (dx, dy) = if rng.chance(0.5) { (distance, 0) } else { (0, distance) }
  moved = marks[at].points.map(point => Point { x: point.x + dx, y: point.y + dy })
  match slip {
    :drop => _ = marks.remove(at)
    :rename => marks[at].name = other.name
    :reverse => marks[at].points.reverse()
    :shift => marks[at].points = moved
    :copy_elsewhere => marks.push(Mark { ..marks[at], name: "New-{marks.size}", points: moved })
    :stretch => marks[at].points.push(moved[moved.size - 1])
  }
}

test "after a slip, a diagram is refused or still joined as it's drawn" (slip: Slip, seed: u64) {
  var rng = random.new(seed)
  var marks = some_diagram(edit rng, 3, 3)

  // A slip that the reader accepts is kept, so that they pile up into odd pictures.
  for _ in 0..6 {
    var slipped = copy marks
    make_slip(
      edit rng,
      edit slipped,
      if rng.chance(0.5) { slip } else { Slip.all[rng.below(Slip.all.size)] },
    )
    plant = read(file_of(slipped)) catch _ { continue }
    expect_as_drawn(plant, slipped)
    marks = slipped
  }
}

test "a new pipe is refused just when its ink touches a vessel or a pasteurizer" (seed: u64) {
  var rng = random.new(seed)
  marks = some_diagram(edit rng, 3, 3)
  symbols = marks.filter(mark => mark.kind != "pipe" and mark.kind != "valve")

  // The diagram's own points are all on other lines, so this one only crosses or runs beside them.
  between = List.filled_by(17, i => Int(i)).filter(it => it % 3 != 2)
  (lane, ends) = (between[rng.below(between.size)], rng.sample(between, 2))
  is_level = rng.chance(0.5)
  points =
    ends.map(it => if is_level { Point { x: it, y: lane } } else { Point { x: lane, y: it } })
  stray = Mark { kind: "pipe", name: "Stray", points }
  touched = symbols.filter(symbol => stray.inked().any(ink => {
    max((ink.x - symbol.points[0].x).abs(), (ink.y - symbol.points[0].y).abs()) <= 1
  }))

  at = rng.below(marks.size + 1)
  problems = problems_in(file_of(marks[..at] + [stray] + marks[at..]))
  expect problems.size == min(touched.size, 1)
  for problem in problems {
    expect touched.any(
      it => problem.starts_with("{at + 2}: Stray comes within one square of {it.name},")
    )
  }
}

test "stray quote marks never hide a part" (seed: u64) {
  var rng = random.new(seed)
  text = file_of(some_diagram(edit rng, 3, 3))
  rows = text.lines().map(line => "{line},Spare".split(',').list().map(it => Text(it)))
  for first in 0..rows.size - 1 {
    var cells = copy rows
    (opening, last) = (rng.below(4), min(first + 1 + rng.below(2), rows.size - 1))
    cells[first][opening] = "\"{cells[first][opening]}"
    cells[last][if rng.chance(0.5) { opening } else { rng.below(4) }].add("\"")
    expect read(cells.map(row => row.join(",")).join("\n")) fails Unreadable { .. }
  }
}

test "whichever line break is lost, a diagram is refused or has every part" (seed: u64) {
  var rng = random.new(seed)
  text = file_of(some_diagram(edit rng, 3, 3))
  titled = text.replace("Place", "Place,Purpose" + ",".repeat(rng.below(5)))
  lines = (if rng.chance(0.5) { padded(titled) } else { titled }).lines()
  for at in 1..lines.size {
    joint = if rng.chance(0.5) { "," } else { "" }
    joined = lines[..at].join("\n") + joint + lines[at..].join("\n")
    expect problems_in(joined) != [] or read(joined) == read(text)
  }
}
