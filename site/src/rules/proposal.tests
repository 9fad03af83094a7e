import ./helpers { opening, small_dairy, step_opening }
import ./pair { Pair }

// Its rows are a disputed pair, a step that's only programmed, and one that's only written.
fn three_rows() -> Review {
  Review(small_dairy(), [
    Pair {
      written: step_opening("w1", [0, 1, 2, 3]),
      programmed: step_opening("p1", [0, 1, 2, 4]),
    },
    Pair { written: none, programmed: step_opening("p2", [0, 2]) },
    Pair { written: step_opening("w2", [5]), programmed: none },
  ])
}

fn finished() -> Review {
  var review = three_rows()
  review.choose(0, 3, :closed)
  review.choose(0, 4, :open)
  review.settle(0)
  review.leave_out(1)
  review.settle(2)
  review
}

test "there's no sequence until every step has been dealt with" {
  var review = finished()
  expect sequence(review, false) == [
    Step { number: "1", name: "Step w1", states: opening([0, 1, 2, 4]) },
    Step { number: "2", name: "Step w2", states: opening([5]) },
  ]
  review.reopen(1)
  expect sequence(review, false) is none
}

test "nor is there one while a step has a carry-over, which may come round from the last" {
  expect sequence(finished(), false) is not none and sequence(finished(), true) is none
}

test "a step stands with its unchosen valves closed, and one that's left out has no number" {
  var review = three_rows()
  review.leave_out(1)
  expect steps_by_row(review) == [
    Step { number: "1", name: "Step w1", states: opening([0, 1, 2]) },
    none,
    Step { number: "2", name: "Step w2", states: opening([5]) },
  ]
}

test "each table is told only what it has to change" {
  expect changes(finished(), :written)
    == [:set_valves(step_opening("w1", [0, 1, 2, 3]), [(3, :closed), (4, :open)])]
  expect changes(finished(), :programmed) == [
    :remove(step_opening("p2", [0, 2])),
    :add("Step w2", :after(step_opening("p1", [0, 1, 2, 4])), opening([5])),
  ]
}

test "an open step asks for no change" { expect changes(three_rows(), :written).is_empty() }
