import ./helpers { opening, pair_opening, small_dairy, step_opening }
import ./ruling { Status }
import ./warning { Mention, Mentions }

fn review_of(written: [Int], programmed: [Int]) -> Review {
  Review(small_dairy(), [pair_opening(written, programmed)])
}

test "a step can't be settled until each disputed valve is chosen" {
  var review = review_of([3], [4])
  expect review.rulings[0].pair()?.disputed() == [3, 4]
  review.choose(0, 3, :open)
  expect review.settle(0) fails Refusal.unchosen
  review.choose(0, 4, :closed)
  review.settle(0)
  expect review.rulings[0].states() == opening([3])
}

test "a mix of two safe steps can be dangerous" {
  var review = review_of([0, 1, 2, 3], [0, 1, 2, 4])
  review.choose(0, 3, :open)
  review.choose(0, 4, :open)
  expect review.settle(0) fails Refusal.dangerous
  review.follow(0, :programmed)
  review.settle(0)
  expect review.rulings[0].states() == opening([0, 1, 2, 4])
}

test "a danger that both tables share is mended by overruling them" {
  var review = review_of([0, 2], [0, 2])
  expect review.routine_rows(Concerns {}) == []
  expect review.settle(0) fails Refusal.dangerous
  review.choose(0, 1, :open)
  review.settle(0)
}

test "changing a settled step opens it again, and choosing the same state doesn't" {
  var review = review_of([0, 1, 2], [0, 1, 2])
  expect review.routine_rows(Concerns {}) == [0]
  review.settle(0)
  review.choose(0, 1, :open)
  expect review.rulings[0].status() == :settled
  review.choose(0, 3, :open)
  expect review.rulings[0].status() == :open
  expect review.routine_rows(Concerns {}) == []
}

test "only a step that one table lacks can be left out" {
  alone = Pair { written: none, programmed: step_opening("p", [0, 2]) }
  var review = Review(small_dairy(), [pair_opening([], []), alone])
  expect review.leave_out(0) fails Refusal.in_both_tables
  review.leave_out(1)
  expect review.next_open(0) == 0
  review.settle(0)
  expect review.next_open(0) is none
}

test "a saved ruling is checked again" {
  pair = pair_opening([0, 1, 2], [0, 2])
  saved = PairRuling {
    pair,
    choices: opening([0, 1, 2]).map(state => some(state)),
    status: :settled,
  }

  expect Review(small_dairy(), [pair], earlier: [saved]).pair_rulings() == [saved]

  forged = PairRuling { ..saved, choices: opening([0, 2]).map(state => some(state)) }
  for unsound in [
    forged,
    PairRuling { ..saved, choices: [] },
    PairRuling { ..saved, status: :left_out },
  ] {
    expect Review(small_dairy(), [pair], earlier: [unsound]).rulings[0].status() == :open
  }
}

test "a ruling doesn't outlive a change to its step" {
  var review = review_of([3], [3])
  review.settle(0)
  reloaded = Review(small_dairy(), [pair_opening([3], [4])], earlier: review.pair_rulings())
  expect reloaded.rulings[0].status() == :open
}

test "a batch leaves a step open if either of its own steps has a warning" {
  note = Mention { step: "w", column: 2, title: "Notes", cell: "V3 too", valves: [3] }
  (mentions, status) = each(
    (Mentions { written: [note] }, Status.open),
    (Mentions { programmed: [Mention { ..note, step: "p" }] }, Status.open),
    (Mentions { programmed: [note] }, Status.settled),
  )

  var review = Review(small_dairy(), [pair_opening([], []), pair_opening([0, 5], [0, 5])])
  review.settle_routine_rows(Concerns { mentions })
  expect review.rulings.map(ruling => ruling.status()) == [status, :open]
}

test "an added step starts closed, and is settled by itself under the same rules" {
  var review = Review(small_dairy(), [pair_opening([], []), pair_opening([3], [3])])
  review.add_after(0)
  expect review.rulings.map(ruling => ruling.name()) == ["Step w", "Added step", "Step w"]
  expect review.rulings[1].states() == opening([]) and review.routine_rows(Concerns {}) == [0, 2]
  for valve in [Size(0), 2] { review.choose(1, valve, :open) }
  expect review.settle(1) fails Refusal.dangerous
  review.choose(1, 1, :open)
  review.settle(1)
  review.rename(1, "Run")
  expect review.rulings[1].name() == "Run" and review.rulings[1].status() == :settled
}

test "only an added step can be renamed or removed, and it can't be left out" {
  var review = review_of([], [])
  review.add_after(0)
  expect review.rename(0, "Mine") fails Refusal.not_added
  expect review.remove(0) fails Refusal.not_added
  expect review.leave_out(1) fails Refusal.added
  review.remove(1)
  expect review.rulings == review_of([], []).rulings
}

test "fifty steps can be added, and no more" {
  var review = review_of([], [])
  for _ in 0..50 { review.add_after(0) }
  expect review.add_after(50) fails Refusal.too_many
  review.remove(1)
  review.add_after(0)
}
