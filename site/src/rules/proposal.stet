// What comes of a review: the proposed sequence, and what it would change in each table.
import ./danger { is_dangerous }
import ./pair { Side }
import ./plant { State, Step }
import ./review { Review, Ruling }

// The settled steps, numbered from 1. There's no sequence while any step is still open.
pub fn sequence(review: Review) -> List<Step>? {
  spec settled = review.rulings.filter(ruling => ruling.status is :settled)
  claim (result is none) == review.rulings.any(ruling => ruling.status is :open)
  claim if result is some(steps) {
    steps.size == settled.size and every i, step in steps { step.states == settled[i].states() }
  }

  // Whatever was clicked on the way here, no proposed step endangers the product.
  claim if result is some(steps) {
    every step in steps {
      step.states.size == review.plant.valves.size and not is_dangerous(review.plant, step.states)
    }
  }

  if review.rulings.any(ruling => ruling.status is :open) { return none }
  kept = review.rulings.filter(ruling => ruling.status is :settled)
  List.filled_by(kept.size, i => Step {
    number: "{i + 1}",
    name: kept[i].pair.lead().name,
    states: kept[i].states(),
  })
}

pub type Change =
  | set_valves(step: Step, to: List<(Size, State)>)
  | add(name: Text, after: Step?, states: List<State>)
  | remove(step: Step)

// The valves that a ruling would move from where a step has them.
pub fn moved_valves(step: Step, ruling: Ruling) -> List<(Size, State)> {
  var moved = List<(Size, State)>()
  for valve, state in ruling.states() {
    if step.states[valve] != state { moved.push((valve, state)) }
  }

  moved
}

// What one table needs, to match the rulings that have been made so far. A step that's added comes
// after the last of the table's own that stays, and after any others that were added there.
pub fn changes(review: Review, side: Side) -> List<Change> {
  var found = List<Change>(), previous: Step? = none
  for ruling in review.rulings {
    match (ruling.status, copy ruling.pair.step(side)) {
      (:settled, some(step)) => {
        moved = moved_valves(step, ruling)
        if not moved.is_empty() { found.push(:set_valves(step, moved)) }
        previous = step
      }
      (:settled, none) => found.push(:add(ruling.pair.lead().name, previous, ruling.states()))
      (:left_out, some(step)) => found.push(:remove(step))
      (:open, some(step)) => previous = step
      else => {}
    }
  }

  found
}
