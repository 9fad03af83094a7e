import ../rules/helpers { plant_of }
import ../rules/pair { Side }
import ../rules/plant { Step }
import ../rules/proposal
import ../rules/review { Review }

type Tables = both | only_written | only_programmed

data SomeRow {
  tables: Tables,
  written: [State; 3],
  programmed: [State; 3],
  chosen: [State; 3],
  is_kept: Bool,
}

// The plant has no vessels, so any step can be settled. The two tables use the same numbers.
fn finished(rows: [SomeRow]) -> Review {
  pairs = List.filled_by(rows.size, i => {
    (row, number) = (rows[i], "{i + 1}")
    Pair {
      written: if row.tables is :only_programmed {
        none
      } else {
        Step { number, name: "Rinse", states: row.written }
      },
      programmed: if row.tables is :only_written {
        none
      } else {
        Step { number, name: "RINSE", states: row.programmed }
      },
    }
  })

  var review = Review(plant_of(2, List.filled(3, (:shutoff, 0, 1)), []), pairs)
  for i, row in rows {
    for valve, state in row.chosen { review.choose(i, valve, state) }
    if row.is_kept or row.tables is :both { review.settle(i) } else { review.leave_out(i) }
  }

  review
}

fn sentences(review: Review, side: Side) -> List<Text> {
  proposal.changes(review, side).map(change => change_sentence(review.plant, change))
}

// Does to a table just what each sentence says, as someone would who had only the printed list.
fn carried_out(original: [Step], list: [Text]) -> List<Step> {
  var steps: List<Step> = original, newest: Size = 0
  for sentence in list {
    words = sentence.replace(",", "").replace(";", "").replace(".", "").words().list()
    named = steps.find_where(step => step.number == words[2])
    match words[..2] {
      ["Remove", "step"] => _ = steps.remove(named else panic("no such step"))
      ["In", "step"] => set_valves(edit steps[named else panic("no such step")], words)
      else => {
        newest = match words[..2] {
          ["At", "the"] => 0
          ["After", "step"] => (named else panic("no such step")) + 1
          ["After", "the"] => newest + 1
          else => panic("an unknown instruction")
        }

        steps.insert(newest, Step { number: "new", name: "", states: [:closed, :closed, :closed] })
        set_valves(edit steps[newest], words)
      }
    }
  }

  steps
}

// A tag is to be opened, unless "close" is the last verb before it.
fn set_valves(edit step: Step, words: [Str]) {
  var state = State.open
  for word in words {
    if word == "open" { state = :open }
    if word == "close" { state = :closed }
    if word.strip_prefix("V")?.to_int() is some(valve) { step.states[valve] = state }
  }
}

test "doing what a table's changes say gives the proposed sequence" (rows: List<SomeRow>) {
  review = finished(rows)
  proposed = proposal.sequence(review) else panic("every step is decided")
  for side in Side.all {
    original = review.rulings.filter_map(ruling => copy ruling.pair.step(side))
    expect carried_out(original, sentences(review, side)).map(step => step.states)
      == proposed.map(step => step.states)
  }
}

test "steps that are added together keep their order" {
  (shut, one_open) = ([State.closed, :closed, :closed], [State.closed, :open, :closed])
  row = SomeRow {
    tables: :only_written,
    written: shut,
    programmed: shut,
    chosen: shut,
    is_kept: true,
  }

  rows = [row, SomeRow { ..row, chosen: one_open }, SomeRow { ..row, tables: :both }, row]
  expect sentences(finished(rows), :programmed) == [
    "At the start, add Rinse, with every valve closed.",
    "After the step just added, add Rinse, with only V1 open.",
    "After step 3, add Rinse, with every valve closed.",
  ]
}
