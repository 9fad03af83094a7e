// The proposed sequence, with a row for each step and a column for each valve.
import fields
import extra/data_table
import ../desk
import ../rules/plant { Step, Valve }
import ../rules/ruling { Ruling }
import ../screens
import ./symbols { ValveSymbol }
import ./wording

// `row` is the position of the step's ruling.
data Line { row: Int, number: Text, name: Text, origin: Text }
Line is fields.Fields

fn lines_of(steps: [Step?], rulings: [Ruling]) -> List<Line> {
  var lines = List<Line>()
  for row, proposed in steps {
    step = proposed else continue
    lines.push(Line { row, number: step.number, name: step.name, origin: origin(rulings[row]) })
  }

  lines
}

fn origin(ruling: Ruling) -> Text {
  if ruling.pair() is some(pair) { wording.numbers(pair) } else { "Added" }
}

fn column_width(tag: Str) -> Int { max(48, 12 + 9 * tag.size) }

fn valve_column(tag: Str) -> data_table.Column {
  width = data_table.Width.of(column_width(tag))
  data_table.column(
    "valve {tag}",
    tag,
    sortable: false,
    width: width,
    cell_class: "valve-column",
    has_data: false,
  )
}

// Valves that would take more pixels than this go on in another table, so that all of them print.
const room_for_valves = 720

pub view SequenceTables() {
  live lines = lines_of(desk.proposed_steps, desk.review.rulings)

  widest = desk.plant.valves.map(valve => column_width(valve.tag)).max() else return

  for i, valves in desk.plant.valves.chunks(max(room_for_valves / widest, 1)).list() key i {
    <SequenceTable lines={@lines} valves={valves}/>
  }
}

view SequenceTable(lines: List<Line>, valves: [Valve]) {
  live columns = [
    data_table.column("number", "Step", sortable: false, width: 48, numeric: true),
    data_table.column("name", "Name", sortable: false, width: 230),
    data_table.column("origin", "Was", sortable: false, width: 72),
  ] + valves.map(valve => valve_column(valve.tag))
  live table = data_table.table(lines, line => "{line.row}", @columns, is_paged: false)

  <data_table.Table
    table={@table}
    label="Proposed sequence"
    empty="Every step has been left out."
    cards={false}
    class="sequence"
  >
    view cell(line, field) {
      ruling = desk.review.rulings.get(line.row) else return
      if desk.plant.valves.find_where(valve => field == "valve {valve.tag}") is some(valve) {
        <StateCell ruling={ruling} valve={valve}/>
      } else if field == "name" {
        <button class="link" on.click={screens.show_row(Size(line.row))}>{line.name}</button>
        if ruling.status() is :open { <span class="badge">"Not settled"</span> }
      } else {
        "{@table.cell_text(line, field)}"
      }
    }
  </data_table.Table>
}

// An open step shows no states, so that a draft can't be mistaken for a checked one.
view StateCell(ruling: Ruling, valve: Size) {
  if ruling.status() is not :settled { return }

  state = ruling.states()[valve]

  <svg
    class="state"
    class.decided={ruling.agreed(valve) != state}
    viewBox="-18 -18 36 36"
    role="img"
    aria-label={state.name}
  >
    <ValveSymbol state={state}/>
  </svg>
}
