import random { Rng }
import ../rules/helpers { plant_of }

fn three_valves() -> Plant {
  plant_of(2, [(:shutoff, 0, 1), (:shutoff, 0, 1), (:shutoff, 0, 1)], [])
}

fn problems_in(text: Str) -> List<Text> {
  _ = read(three_valves(), text) catch e { return e.problems.map(it => "{it.line}: {it.message}") }
  []
}

fn unsorted(line: Int, number: Str, above: Str) -> Text {
  "{line}: Step {number} comes after step {above}, but the numbers have to rise. Sort the rows by step number."
}

const rinse = Step { number: "10", name: "Rinse", states: [:open, :closed, :open] }

test "a column for each valve, in any order, case or spelling" {
  expect read(three_valves(), "Step,Name,V0,V1,V2\n10,Rinse,1,0,1").steps == [rinse]
  expect read(
    three_valves(),
    "\u{feff}v2; v1 ;name;V0;STEP\r\nOpen;shut; Rinse ;O;10\r\n;;;;\r\n",
  ).steps == [rinse]
  expect read(three_valves(), "Step\tName\tV0\tV1\tV2\n10\tRinse\tTRUE\tFALSE\ton").steps == [rinse]
}

test "a list of the open valves closes the rest" {
  expect read(three_valves(), "Step,Name,Open\n10,Rinse,V0 v2").steps == [rinse]
  expect read(three_valves(), "Step,Name,Open,Closed\n10,Rinse,\"V0, V2\",V1").steps == [rinse]
  expect read(three_valves(), "Step,Open\n1,").steps
    == [Step { number: "1", name: "Step 1", states: [:closed, :closed, :closed] }]
}

test "a valve can't have two states in a step" {
  expect problems_in("Step,Open,Closed\n1,V0 V1,V1 V2")
    == ["2: V1 is both open and closed in this step."]
  expect problems_in("Step,Open,V1\n1,V1,0") == ["2: V1 is both open and closed in this step."]
  expect problems_in("Step,V0,V1,V2,v1\n1,0,0,0,1") == ["1: There are two columns for v1."]
  expect problems_in("Step,Open\n1,V0\n1,V1")
    == ["3: There's already a step 1.", unsorted(3, "1", "1")]
  expect problems_in("Step,Open\n1a,V0\n1a,V1") == ["3: There's already a step 1a."]
}

test "a valve can't have no state in a step" {
  expect problems_in("Step,V0,V1,V2\n1,1,,0") == ["2: V1 has no state in this step."]
  expect problems_in("Step,Open,Closed\n1,V0,V1") == ["2: V2 has no state in this step."]
  expect problems_in("Step,V1\n1,1") == ["1: There's no column for V0, V2."]
  expect problems_in("Step,V0,V1,V2\n1,X,0,0") == ["2: V0 is “X”. Write open or closed, or 1 or 0."]
}

test "a valve that isn't on the diagram is never passed over" {
  expect problems_in("Step,Open\n1,V0 V9") == ["2: V9 isn't a valve on the diagram."]
  expect problems_in("Step,Open,V9\n1,V0,1")
    == ["1: V9 isn't a valve on the diagram. Add it there, or remove its column."]
  expect problems_in("Step,Open\n1,V0,V1") == ["2: This row has 3 cells, but the first row has 2."]
}

test "a list of valves that spills into the next column is refused, but a note may name one" {
  spilled: List<Text> = [
    "2: “V1” is in a column that isn't read. Keep a list of valves in one cell.",
  ]
  expect problems_in("Step,Open,Notes\n1,V0,V1") == spilled
  expect problems_in("Step,Open,\n1,V0,V1") == spilled
  expect problems_in("Step,Open,Notes\n1,V0,Check V1 first") == []
}

test "a list of valves that spills into the step's name is refused too" {
  expect problems_in("Step,Open,Name\n1,V0,V1")
    == ["2: “V1” is where the step's name goes. Keep a list of valves in one cell."]
  expect problems_in("Step,Open,Name\n1,V0,V1,")
    == ["2: This row has 4 cells, but the first row has 3."]
  expect problems_in("Step,Open,Name\n1,V0,Pulse V1") == []
  expect problems_in("Step,Name,Open\n1,V1,V0") == []
}

test "a comma that pushes a row's cells along is refused, though the last of them is blank" {
  expect problems_in("Step,Open,Notes\n1,V0,V1 (pulse),")
    == ["2: This row has 4 cells, but the first row has 3."]
  expect problems_in("Step,Open,Closed\n1,V0,V1 V2,")
    == ["2: This row has 4 cells, but the first row has 3."]
  expect problems_in("Step,Minutes,V0,V1,V2,Notes\n1,2,1,0,0,1,")
    == ["2: This row has 7 cells, but the first row has 6."]
}

test "a controller's export may end each row with a comma" {
  expect read(three_valves(), "Step,Name,V0,V1,V2\n10,Rinse,1,0,1,").steps == [rinse]
}

test "a list of valves that spills into the step's number is refused" {
  expect problems_in("Open,Step,Notes\nV0,V1,10")
    == ["2: “V1” is where the step's number goes. Keep a list of valves in one cell."]
}

test "two ditto marks don't hide the step between them" {
  expect problems_in("Step,Open,Notes\n1,V0,Hot\n2,V1,\"\n3,V2,\"\n4,V0,Cold")
    == ["3: A quote mark joins this row to the next. Take it out, or put the cell on one line."]
}

test "a spreadsheet's cell may wrap" {
  expect read(
    three_valves(),
    "Step,Name,Open,Notes\n10,Rinse,\"V0,\nV2\",\"Hot,\nthen cold, slowly\"",
  ).steps == [rinse]
}

fn numbered(numbers: [Text]) -> Text { "Step,Open\n{numbers.map(it => "{it},V0").join("\n")}" }

test "whole step numbers have to rise, and the first that doesn't is named" {
  expect problems_in(numbered(["10", "100", "20"])) == [unsorted(4, "20", "100")]
  expect problems_in(numbered(["3", "2", "1"])) == [unsorted(3, "2", "3")]
  expect problems_in(numbered(["10", "010"])) == [unsorted(3, "010", "10")]
  (huge, larger) = ("9".repeat(30), "1" + "0".repeat(30))
  expect problems_in(numbered([larger, huge])) == [unsorted(3, huge, larger)]
  expect problems_in(numbered([huge, larger])) == []
  expect problems_in("Step,Open\n2,V0\n\n1,V0\n3,V9")
    == [unsorted(4, "1", "2"), "5: V9 isn't a valve on the diagram."]
}

test "steps keep their rows' order if they rise by value, or if any isn't a whole number" {
  numbers = each<List<Text>>(["9", "010", "20"], ["0", "1"], ["4", "3a", "3"], ["2", "1", "1.5"])
  expect read(three_valves(), numbered(numbers)).steps.map(step => step.number) == numbers
}

type Zeros = Int where 0 <= it <= 3

test "two whole numbers are accepted just when they rise" (
  first: u8,
  second: u8,
  zeros: [Zeros; 2],
) {
  text = numbered(["{"0".repeat(zeros[0])}{first}", "{"0".repeat(zeros[1])}{second}"])
  expect problems_in(text).is_empty() == (first < second)
}

test "other columns are reported" {
  expect read(three_valves(), "Step,Minutes,Open,\n1,5,V0,").ignored == ["Minutes"]
}

test "every bad row is listed by its line" {
  expect problems_in("Step,Open\n\n,V0\n2,V1\n3")
    == ["3: This step has no number.", "5: This row has 1 cell, but the first row has 2."]
}

test "what isn't a table" {
  expect problems_in(" \n") == ["1: There's nothing here yet."]
  expect problems_in("Step,Open") == ["1: There are no steps below this row."]
  expect problems_in("Open\nV1") == ["1: The first row needs a column called Step."]
  expect problems_in("Step,Open\n1,\"V1").size == 1
  expect problems_in("x".repeat(200_001)) == ["1: This is over 200 KB, which is too large."]
}

test "the longest table" {
  longest = "Step,Open\n" + List.filled_by(200, i => "{i},V0\n").join("")
  expect problems_in(longest) == []
  expect problems_in(longest + "last,V1") == ["202: A table can have 200 steps at most."]
}

test "what's written reads back" (states: [State; 3], name: Text) {
  trimmed = unicode.trim(name)
  steps = [
    Step { number: "1", name: if trimmed.is_empty() { "=A1, \"hot\"" } else { trimmed }, states },
  ]
  expect read(three_valves(), write(three_valves(), steps)).steps == steps
}

test "semicolons on several lines of a name aren't taken for the separator" {
  steps = [Step { ..rinse, name: ";\n;\n;" }]
  expect read(three_valves(), write(three_valves(), steps)).steps == steps
}

test "a name that looks like two rows reads back" {
  steps = [Step { ..rinse, name: "Rinse,1,0,1\n20,Wash" }]
  expect read(three_valves(), write(three_valves(), steps)).steps == steps
}

test "no text makes the reader panic" (text: Text) {
  _ = problems_in(text)
  _ = problems_in("Step,Open,V1\n{text}")
}

// One tag is the start of another, and the plant doesn't have them in their sorted order.
const tags: List<Text> = ["V10", "V1", "XV-1", "v2.a", "V11"]

fn five_valves() -> Plant {
  var plant = plant_of(2, List.filled(5, (:shutoff, 0, 1)), [])
  for i, tag in tags { plant.valves[i].tag = tag }
  plant
}

type Form = open_list | both_lists | valve_columns | open_list_and_a_column
type Steps = List<[State; 5]> where 1 <= it.size <= 6

fn one_of(edit rng: Rng, words: [Str]) -> Text { words[rng.below(words.size)] }

fn in_any_case(edit rng: Rng, word: Str) -> Text {
  one_of(edit rng, [word, word.lower_ascii(), word.upper_ascii()])
}

fn word_for(edit rng: Rng, state: State) -> Text {
  in_any_case(edit rng, match state {
    :open => one_of(edit rng, ["open", "o", "1", "on", "true"])
    :closed => one_of(edit rng, ["closed", "shut", "c", "0", "off", "false"])
  })
}

fn list_of(edit rng: Rng, states: [State], wanted: State, from: Size = 0) -> Text {
  var listed = List<Text>()
  for i in from..tags.size {
    if states[i] == wanted { listed.push(in_any_case(edit rng, tags[i])) }
  }

  rng.shuffle(edit listed)
  listed.join(one_of(edit rng, [" ", ",", ", ", ";", " ; ", "\n"]))
}

// The columns of a table, each with its title on top.
fn columns_for(edit rng: Rng, form: Form, steps: [[State; 5]]) -> List<List<Text>> {
  var columns: List<List<Text>> = [
    [one_of(edit rng, ["Step", "Number", "No", "#"])] + List.filled_by(steps.size, i => "{98 + i}"),
    [one_of(edit rng, ["Name", "Phase"])] + List.filled_by(steps.size, i => "Rinse; {i}, hot"),
    [Text("Notes")] + steps.map(_ => Text("Open V1 slowly")),
  ]

  own_columns: Size = match form {
    :valve_columns => 5
    :open_list_and_a_column => 1
    else => 0
  }

  for i in 0..own_columns {
    columns.push([copy tags[i]] + steps.map(states => word_for(edit rng, states[i])))
  }

  if form is not :valve_columns {
    title = one_of(edit rng, ["Open", "Open valves", "Valves open"])
    columns.push([title] + steps.map(states => list_of(edit rng, states, :open, from: own_columns)))
  }

  if form is :both_lists {
    title = one_of(edit rng, ["Closed", "Closed valves", "Valves closed"])
    columns.push([title] + steps.map(states => list_of(edit rng, states, :closed)))
  }

  for edit column in columns { column[0] = in_any_case(edit rng, column[0]) }
  rng.shuffle(edit columns)
  columns
}

fn quoted(columns: [List<Text>]) -> List<List<Text>> {
  columns.map(cells => cells.map(cell => "\"{cell}\""))
}

fn joined(columns: [List<Text>], separator: Str, line_end: Str = "\n") -> Text {
  List
    .filled_by(columns[0].size, row => columns.map(cells => copy cells[row]).join(separator))
    .join(line_end)
}

test "in every form, a step has the states in its own row" (form: Form, steps: Steps, seed: u64) {
  var rng = random.new(seed)
  columns = columns_for(edit rng, form, steps)
  (separator, line_end) = (one_of(edit rng, [",", ";", "\t"]), one_of(edit rng, ["\n", "\r\n"]))
  text = joined(quoted(columns), separator, line_end: line_end)
  expect read(five_valves(), text).steps == List.filled_by(steps.size, i => Step {
    number: "{98 + i}",
    name: "Rinse; {i}, hot",
    states: steps[i],
  })
}

test "a cell that has lost its quotes never changes a valve" (form: Form, steps: Steps, seed: u64) {
  var rng = random.new(seed)
  var columns = columns_for(edit rng, form, steps)
  columns.push([Text("Remarks")] + steps.map(_ => Text("")))
  separator = one_of(edit rng, [",", ";"])
  for row in 1..=steps.size {
    for column in 0..columns.size {
      var cells = quoted(columns)
      cells[column][row] = columns[column][row]
      found = read(five_valves(), joined(cells, separator)) catch _ { continue }
      expect found.steps.map(step => step.states) == steps.map(states => states.map(it => it))
    }
  }
}

test "stray quote marks never hide or change a step" (form: Form, steps: Steps, seed: u64) {
  var rng = random.new(seed)
  separator = one_of(edit rng, [",", ";", "\t"])
  plain = columns_for(edit rng, form, steps).map(cells => {
    cells.map(cell => cell.replace("\n", " ").replace(separator, " "))
  })

  expect read(five_valves(), joined(plain, separator)).steps.size == steps.size
  for opening in 0..plain.size {
    for closing in [opening, rng.below(plain.size)] {
      var cells = copy plain
      first = rng.below(steps.size)
      cells[opening][first] = "\"{cells[opening][first]}"
      cells[closing][rng.between(first + 1, steps.size)].add("\"")
      expect read(five_valves(), joined(cells, separator)) fails Unreadable { .. }
    }
  }
}

test "a valve is read only if all that's said of it agrees" {
  // A cell is none if the table has no such column.
  (own, open, closed) =
    (each<Str?>(none, "", "1", "0"), each<Str?>(none, "", "V0"), each<Str?>(none, "", "V0"))
  columns = [("V0", own), ("Open", open), ("Closed", closed)].filter(column => column.1 is not none)
  text =
    "Step{columns.map(it => ",{it.0}").join("")}\n1{columns.map(it => ",{it.1 else ""}").join("")}"
  (is_open, is_closed) = (own == "1" or open == "V0", own == "0" or closed == "V0")
  plant = plant_of(2, [(:shutoff, 0, 1)], [])
  if own is none and open is none {
    expect read(plant, text) fails Unreadable { .. }
  } else if is_open != is_closed {
    expect read(plant, text).steps[0].states == [if is_open { State.open } else { State.closed }]
  } else if not is_open and open is not none and closed is none {
    expect read(plant, text).steps[0].states == [State.closed]
  } else {
    expect read(plant, text) fails Unreadable { .. }
  }
}
