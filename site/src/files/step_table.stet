// Reads and writes a step table. One may have a column for each valve, as controllers export, or
// list the open valves in one cell, as procedures do. Either way, a step that gives a valve no
// state or two states is refused, and never guessed at.
import csv
import unicode
import ../rules/plant { Plant, State, Step, have_distinct_numbers }
import ../rules/warning { Mention }
import ./notes
import ./numbering
import ./sheet { Problem, Row, Unreadable, unreadable }

pub const max_steps = 200

// `ignored` names the columns that set no valve, such as a step's time.
pub data StepTable { steps: List<Step>, ignored: List<Text>, mentions: List<Mention> }

type Column = number | name | listing(State) | valve(Size) | other

// "X" is left out, since some plants mark an open valve with it, and others a closed one.
table state_named(word: Str) -> State? {
  "open" or "o" or "1" or "on" or "true" => :open
  "closed" or "shut" or "c" or "0" or "off" or "false" => :closed
  else                                   => none
}

fn valve_tagged(plant: Plant, tag: Str) -> Size? {
  claim match result {
    some(at) =>
      at < plant.valves.size and unicode.name_key(plant.valves[at].tag) == unicode.name_key(tag)
    none => every valve in plant.valves { unicode.name_key(valve.tag) != unicode.name_key(tag) }
  }

  wanted = unicode.name_key(tag)
  plant.valves.find_where(valve => unicode.name_key(valve.tag) == wanted)
}

fn column_titled(plant: Plant, title: Str) -> Column {
  if valve_tagged(plant, title) is some(valve) { return :valve(valve) }
  match unicode.name_key(title) {
    "step" | "number" | "no" | "#" => :number
    "name" | "phase" => :name
    "open" | "open valves" | "valves open" => :listing(:open)
    "closed" | "closed valves" | "valves closed" => :listing(:closed)
    else => :other
  }
}

// A table that lists only the open valves means that the rest are closed.
fn closes_the_rest(columns: [Column]) -> Bool {
  columns.has(:listing(:open)) and not columns.has(:listing(:closed))
}

fn read_header(plant: Plant, header: Row) -> List<Column> {
  claim if succeeds {
    result == header.cells.map(title => column_titled(plant, title))
  }

  columns = header.cells.map(title => column_titled(plant, title))
  var messages = List<Text>()
  if not columns.has(:number) { messages.push("The first row needs a column called Step.") }
  for i, column in columns {
    title = header.cells[i]
    if column is not :other and columns[..i].has(column) {
      messages.push("There are two columns for {title}.")
    } else if column is :other and title.bytes.any(byte => byte.is_digit()) {
      messages.push("{title} isn't a valve on the diagram. Add it there, or remove its column.")
    }
  }

  if not columns.has(:listing(:open)) {
    missing = plant.valves.filter(valve => not columns.has(column_titled(plant, valve.tag)))
    if not missing.is_empty() {
      messages.push("There's no column for {missing.map(valve => valve.tag).join(", ")}.")
    }
  }

  if messages.is_empty() { return columns }
  fail Unreadable { problems: messages.map(message => Problem { line: header.line, message }) }
}

fn tags_in(cell: Str) -> List<Text> {
  cell.replace(",", " ").replace(";", " ").words().list().map(tag => Text(tag))
}

// A list of valves that has spilled into the next column would otherwise be read as closed.
fn is_spilled_list(plant: Plant, cell: Str) -> Bool {
  tags = tags_in(cell)
  not tags.is_empty() and tags.all(tag => valve_tagged(plant, tag) is not none)
}

spec fn cell_says(plant: Plant, column: Column, cell: Str, valve: Size, state: State) -> Bool {
  match column {
    :valve(own) =>
      own == valve and not cell.is_empty() and state_named(unicode.name_key(cell)) == state
    :listing(listed) => listed == state
      and any tag in tags_in(cell) { valve_tagged(plant, tag) == valve }
    else => false
  }
}

spec fn row_says(plant: Plant, columns: [Column], row: Row, valve: Size, state: State) -> Bool {
  any i in 0..columns.size {
    i < row.cells.size and cell_says(plant, columns[i], row.cells[i], valve, state)
  }
}

// Nothing in a cell that's about valves has been passed over.
spec fn is_understood(plant: Plant, column: Column, cell: Str) -> Bool {
  match column {
    :valve(_) => cell.is_empty() or state_named(unicode.name_key(cell)) is not none
    :listing(_) => every tag in tags_in(cell) { valve_tagged(plant, tag) is not none }
    else => true
  }
}

// No cell can have been pushed along. A row may go on past the titles, with blank cells, only if
// its last cell is a valve's state, since that would have been pushed into one of those.
spec fn is_under_its_titles(columns: [Column], row: Row) -> Bool {
  row.cells.size == columns.size
    or (row.cells.size > columns.size
      and columns.last() is some(:valve(_))
      and not columns.has(:listing(:open))
      and every cell in row.cells[columns.size..] { cell.is_empty() })
}

// Each valve is in the state that the row gives it, and the row doesn't give it the other. If the
// row gives it none, it's closed, and the table is one that lists just the open valves.
spec fn is_read_from(plant: Plant, columns: [Column], row: Row, step: Step) -> Bool {
  step.states.size == plant.valves.size
    and (every valve, state in step.states {
      if row_says(plant, columns, row, valve, :open) {
        state is :open and not row_says(plant, columns, row, valve, :closed)
      } else {
        state is :closed
          and (row_says(plant, columns, row, valve, :closed)
            or (columns.has(:listing(:open)) and not columns.has(:listing(:closed))))
      }
    })
    and is_under_its_titles(columns, row)
    and (every i, column in columns { is_understood(plant, column, row.cells[i]) })
    and columns.find(:number) is some(at)
    and step.number == row.cells[at]
}

fn said_in(plant: Plant, column: Column, cell: Str, line: Size) -> List<(Size, State)> {
  claim if succeeds {
    is_understood(plant, column, cell) and every valve: Size {
      every state: State {
        result.has((valve, state)) == cell_says(plant, column, cell, valve, state)
      }
    }
  }

  var said = List<(Size, State)>()
  match column {
    :valve(valve) if not cell.is_empty() => {
      state = state_named(unicode.name_key(cell)) else fail unreadable(
        line,
        "{plant.valves[valve].tag} is “{cell}”. Write open or closed, or 1 or 0.",
      )
      said.push((valve, state))
    }
    :listing(state) => for tag in tags_in(cell) {
      valve =
        valve_tagged(plant, tag) else fail unreadable(line, "{tag} isn't a valve on the diagram.")
      said.push((valve, state))
    }
    :other if is_spilled_list(plant, cell) => {
      fail unreadable(
        line,
        "“{cell}” is in a column that isn't read. Keep a list of valves in one cell.",
      )
    }
    else => {}
  }

  said
}

// Each thing that a row says about a valve.
fn statements(plant: Plant, columns: [Column], row: Row) -> List<(Size, State)> {
  require columns.size <= row.cells.size
  claim if succeeds {
    every valve: Size {
      every state: State {
        result.has((valve, state)) == row_says(plant, columns, row, valve, state)
      }
    }
  }

  claim if succeeds {
    every i, column in columns { is_understood(plant, column, row.cells[i]) }
  }

  var said = List<(Size, State)>()
  for i, column in columns { said.append(said_in(plant, column, row.cells[i], row.line)) }

  said
}

fn one_state_each(plant: Plant, said: [(Size, State)], unsaid: State?, line: Size) -> List<State> {
  // Whatever the row says about a valve is so, which rules out its saying two things.
  claim if succeeds {
    result.size == plant.valves.size and every (valve, state) in said {
      if valve < result.size { result[valve] == state }
    }
  }

  claim if succeeds {
    every valve, state in result { said.has((valve, state)) or unsaid == state }
  }

  var states = List<State>()
  for i, valve in plant.valves {
    states.push(match (said.has((i, :open)), said.has((i, :closed))) {
      (true, true) => fail unreadable(line, "{valve.tag} is both open and closed in this step.")
      (true, false) => State.open
      (false, true) => State.closed
      (false, false) => unsaid else fail unreadable(line, "{valve.tag} has no state in this step.")
    })
  }

  states
}

fn read_step(plant: Plant, columns: [Column], row: Row) -> Step {
  claim if succeeds { is_read_from(plant, columns, row, result) }
  claim if fails e { not e.problems.is_empty() }

  // Controllers may end each row with a comma. Elsewhere, a blank cell too many may be all that
  // shows a stray one.
  may_run_on = columns.last() is some(:valve(_)) and not columns.has(:listing(:open))
  if row.cells.size < columns.size
      or row.cells[columns.size..].any(cell => not may_run_on or not cell.is_empty()) {
    fail unreadable(
      row.line,
      "This row has {row.cells.size.with_noun("cell", "cells")}, but the first row has {columns.size}.",
    )
  }

  check_spill(plant, columns, row, :number, "number")
  check_spill(plant, columns, row, :name, "name")
  number = cell_in(columns, row, :number) else fail unreadable(row.line, "This step has no number.")
  unsaid: State? = if closes_the_rest(columns) { :closed } else { none }
  states = one_state_each(plant, statements(plant, columns, row), unsaid, row.line)
  Step { number, name: cell_in(columns, row, :name) else "Step {number}", states }
}

// A list of valves can spill into the step's number or name too, if that's the next column.
fn check_spill(plant: Plant, columns: [Column], row: Row, column: Column, label: Str) {
  at = columns.find(column) else return
  if at > 0 and columns[at - 1] is :listing(_) and is_spilled_list(plant, row.cells[at]) {
    fail unreadable(
      row.line,
      "“{row.cells[at]}” is where the step's {label} goes. Keep a list of valves in one cell.",
    )
  }
}

fn cell_in(columns: [Column], row: Row, column: Column) -> Text? {
  cell = row.cells[try columns.find(column)]
  if cell.is_empty() { none } else { cell }
}

// Each closed valve that an unused cell names is in a mention, which has that step, column and
// cell.
spec fn has_its_mentions(
  plant: Plant,
  header: Row,
  row: Row,
  step: Step,
  found: [Mention],
) -> Bool {
  every column, title in header.cells {
    if column_titled(plant, title) is :other {
      every valve in notes.valves_named(plant, row.cells[column]) {
        step.states[valve] is :open or any it in found {
          it.step == step.number
            and it.title == title
            and it.cell == row.cells[column]
            and it.valves.has(valve)
        }
      }
    }
  }
}

fn mentions_in(
  plant: Plant,
  header: Row,
  columns: [Column],
  row: Row,
  step: Step,
) -> List<Mention> {
  require columns == header.cells.map(title => column_titled(plant, title))
  require columns.size <= row.cells.size and step.states.size == plant.valves.size
  claim has_its_mentions(plant, header, row, step, result)

  var found = List<Mention>()
  for column, title in header.cells {
    if columns[column] is not :other { continue }
    cell = row.cells[column]
    valves = notes.valves_named(plant, cell).filter(valve => step.states[valve] is :closed)
    if not valves.is_empty() {
      found.push(Mention { step: step.number, column, title, cell, valves })
    }
  }

  found
}

// An export that was sorted as text has its steps in an order such as 10, 100, 20.
fn order_problem(columns: [Column], rows: [Row]) -> Problem? {
  column = try columns.find(:number)
  numbers: List<Text> = rows.map(row => row.cells.get(column) else "")
  at = try numbering.first_out_of_order(numbers)
  Problem {
    line: rows[at].line,
    message: "Step {numbers[at]} comes after step {numbers[at - 1]}, but the numbers have to rise. Sort the rows by step number.",
  }
}

pub fn read(plant: Plant, text: Str) -> StepTable {
  claim if succeeds {
    every step in result.steps { step.states.size == plant.valves.size }
  }

  claim if succeeds {
    1 <= result.steps.size <= 200 and have_distinct_numbers(result.steps)
  }

  claim if succeeds {
    numbering.are_in_order(result.steps.map(step => step.number))
  }

  // There's a step for each row, in order, and it has that row's states.
  claim if succeeds {
    (header, rows) = sheet.read(text)
    columns = header.cells.map(title => column_titled(plant, title))
    result.steps.size == rows.size
      and every i, row in rows { is_read_from(plant, columns, row, result.steps[i]) }
  }

  claim if succeeds {
    (header, rows) = sheet.read(text)
    every i, row in rows {
      has_its_mentions(plant, header, row, result.steps[i], result.mentions)
    }
  }

  (header, rows) = sheet.read(text)
  columns = read_header(plant, header)
  if rows.is_empty() {
    fail unreadable(header.line, "There are no steps below this row.")
  }

  if rows.size > max_steps {
    fail unreadable(rows[max_steps].line, "A table can have {max_steps} steps at most.")
  }

  var steps = List<Step>(), problems = List<Problem>()
  for at, row in rows {
    invariant if problems.is_empty() {
      steps.size == at
        and have_distinct_numbers(steps)
        and every i, earlier in steps { is_read_from(plant, columns, rows[i], earlier) }
    }

    step = read_step(plant, columns, row) catch e {
      problems.extend(e.problems)
      continue
    }

    if steps.any(earlier => earlier.number == step.number) {
      problems.push(Problem { line: row.line, message: "There's already a step {step.number}." })
    }

    steps.push(step)
  }

  if order_problem(columns, rows) is some(problem) { problems.push(problem) }
  if not problems.is_empty() {
    fail Unreadable { problems: problems.sorted_by(it => it.line) }
  }

  ignored =
    header.cells.filter(title => not title.is_empty() and column_titled(plant, title) is :other)
  var mentions = List<Mention>()
  for at, row in rows {
    invariant every i in 0..at { has_its_mentions(plant, header, rows[i], steps[i], mentions) }

    mentions.append(mentions_in(plant, header, columns, row, steps[at]))
  }

  StepTable { steps, ignored, mentions }
}

pub fn write(plant: Plant, steps: [Step]) -> Text {
  var out = csv.Writer.for_people(',')
  titles: List<Text> = ["Step", "Name"]
  out.write_row(titles + plant.valves.map(valve => valve.tag))
  for step in steps {
    out.write_cell(step.number)

    // A name that wraps is ended with a line break, so that it can't be taken for a hidden row.
    out.write_cell(if step.name.has('\n') { "{step.name}\n" } else { step.name })
    for state in step.states { out.write_cell(state.name) }
    out.end_row()
  }

  out.take_text()
}
