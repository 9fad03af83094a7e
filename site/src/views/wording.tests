import ../rules/helpers as plants { plant_of }
import ../rules/plant { Step }
import ../rules/proposal
import ../rules/review { Review }
import ./helpers { carried_out }

type Tables = both | only_written | only_programmed

data SomeRow {
  tables: Tables,
  written: [State; 3],
  programmed: [State; 3],
  chosen: [State; 3],
  is_kept: Bool,
  added_after: [State; 3]?,
}

// The plant has no vessels, so any step can be settled. The two tables use the same numbers.
fn finished(rows: [SomeRow]) -> Review {
  pairs = List.filled_by(rows.size, i => {
    (row, number) = (rows[i], "{i + 1}")
    Pair {
      written: if row.tables is :only_programmed {
        none
      } else {
        Step { number, name: "Rinse", states: row.written }
      },
      programmed: if row.tables is :only_written {
        none
      } else {
        Step { number, name: "RINSE", states: row.programmed }
      },
    }
  })

  var review = Review(plant_of(2, List.filled(3, (:shutoff, 0, 1)), []), pairs)
  for i, row in rows {
    for valve, state in row.chosen { review.choose(i, valve, state) }
    if row.is_kept or row.tables is :both { review.settle(i) } else { review.leave_out(i) }
  }

  for i, row in reverse rows {
    if review.added_count() == 50 { break }
    added = row.added_after else continue
    review.add_after(i)
    for valve, state in added { review.choose(Size(i + 1), valve, state) }
    review.settle(Size(i + 1))
  }

  review
}

fn sentences(review: Review, side: Side) -> List<Text> {
  proposal.changes(review, side).map(change => change_sentence(review.plant, change))
}

test "doing what a table's changes say gives the proposed sequence" (rows: List<SomeRow>) {
  review = finished(rows)
  proposed = proposal.sequence(review, true) else panic("every step is decided")
  for side in Side.all {
    original = review.rulings.filter_map(ruling => copy ruling.step(side))
    expect carried_out(review.plant, original, sentences(review, side)).map(step => step.states)
      == proposed.map(step => step.states)
  }
}

test "steps that are added together keep their order" {
  (shut, one_open) = ([State.closed, :closed, :closed], [State.closed, :open, :closed])
  row = SomeRow {
    tables: :only_written,
    written: shut,
    programmed: shut,
    chosen: shut,
    is_kept: true,
    added_after: none,
  }

  rows = [row, SomeRow { ..row, chosen: one_open }, SomeRow { ..row, tables: :both }, row]
  expect sentences(finished(rows), :programmed) == [
    "At the start, add Rinse, with every valve closed.",
    "After the step just added, add Rinse, with only V1 open.",
    "After step 3, add Rinse, with every valve closed.",
  ]
}
