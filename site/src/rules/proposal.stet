// What comes of a review: the proposed sequence, and what it would change in each table.
import ./amending { after_moves, amended, steps_of, wanted_lines }
import ./danger { is_dangerous }
import ./leftovers
import ./lingering { is_free_of_carry_over }
import ./pair { Side }
import ./plant { State, Step, have_distinct_numbers }
import ./review { Review }
import ./ruling { Ruling }

// Each row's step as it stands, numbered from 1, or none if it's left out.
pub fn steps_by_row(review: Review) -> List<Step?> {
  claim result.size == review.rulings.size and every row, ruling in review.rulings {
    result[row]?.states == if ruling.status() is :left_out { none } else { some(ruling.states()) }
  }

  var steps = List<Step?>(), count = 0
  for ruling in review.rulings {
    if ruling.status() is :left_out {
      steps.push(none)
    } else {
      count += 1
      steps.push(Step { number: "{count}", name: ruling.name(), states: ruling.states() })
    }
  }

  steps
}

// The settled steps, numbered from 1. There's no sequence while any step is still open, or has a
// carry-over.
pub fn sequence(review: Review, repeats: Bool) -> List<Step>? {
  spec settled = review.rulings.filter(ruling => ruling.status() is :settled)
  claim (result is none)
    == (review.rulings.any(ruling => ruling.status() is :open)
      or not is_free_of_carry_over(review.plant, settled.map(ruling => ruling.states()), repeats))
  claim if result is some(steps) {
    steps.size == settled.size and every i, step in steps { step.states == settled[i].states() }
  }

  claim if result is some(steps) {
    every i, step in steps { step.number == "{i + 1}" and step.name == settled[i].name() }
  }

  // Whatever was clicked on the way here, no proposed step endangers the product.
  claim if result is some(steps) {
    every step in steps {
      step.states.size == review.plant.valves.size and not is_dangerous(review.plant, step.states)
    }
  }

  // Nor does anything that a step leaves in the pipes, in any run.
  claim if result is some(steps) {
    is_free_of_carry_over(review.plant, steps.map(step => step.states), repeats)
  }

  if review.rulings.any(ruling => ruling.status() is :open) { return none }
  kept = review.rulings.filter(ruling => ruling.status() is :settled)
  settings = kept.map(ruling => ruling.states())
  stages = leftovers.follow(review.plant, settings, repeats)
  prove settled.map(ruling => ruling.states()) == settings

  if stages.any(stage => not stage.carry_overs.is_empty()) { return none }
  List.filled_by(kept.size, i => Step {
    number: "{i + 1}",
    name: kept[i].name(),
    states: settings[i],
  })
}

// Where a new step goes. Two that were both put after the same step would end up in reverse order,
// so the second is put after the one that was just added.
pub type Place = start | after(Step) | after_added

pub type Change =
  | set_valves(step: Step, to: List<(Size, State)>)
  | add(name: Text, place: Place, states: List<State>)
  | remove(step: Step)

// The valves that a ruling would move from where a step has them.
pub fn moved_valves(step: Step, ruling: Ruling) -> List<(Size, State)> {
  require step.states.size == ruling.choices().size
  claim after_moves(step.states, result) == ruling.states()
  claim every (valve, state) in result { valve < step.states.size and step.states[valve] != state }

  var moved = List<(Size, State)>()
  for valve, state in ruling.states() {
    invariant after_moves(step.states, moved) == ruling.states()[..valve] + step.states[valve..]

    if step.states[valve] != state { moved.push((valve, state)) }
  }

  moved
}

// What one table needs, to match the rulings that have been made so far, in the order to do it.
pub fn changes(review: Review, side: Side) -> List<Change> {
  spec steps = steps_of(review.rulings, side)
  claim if have_distinct_numbers(steps) {
    amended(steps, result) is some(draft) and draft.lines == wanted_lines(review.rulings, side)
  }

  var found = List<Change>(), place = Place.start
  for row, ruling in review.rulings {
    invariant amending.is_on_course(review.rulings, side, row, found, place)

    proof amending.stays_on_course(review.rulings, side, row, found, place)

    match (ruling.status(), copy ruling.step(side)) {
      (:settled, some(step)) => {
        moved = moved_valves(step, ruling)
        if not moved.is_empty() { found.push(:set_valves(step, moved)) }
        place = :after(step)
      }
      (:settled, none) => {
        found.push(:add(ruling.name(), place, ruling.states()))
        place = :after_added
      }
      (:left_out, some(step)) => found.push(:remove(step))
      (:open, some(step)) => place = :after(step)
      else => {}
    }
  }

  found
}

// Making a table's changes, one after another, leaves it with just the valve states of the proposed
// sequence. Pairing gives `loaded` back whole, and the reader refuses two steps with one number.
pub proof fn changes_give_the_sequence(review: Review, repeats: Bool, side: Side, loaded: [Step]) {
  require loaded == amending.steps_in(review.rulings.filter_map(ruling => ruling.pair()), side)
  require have_distinct_numbers(loaded)

  claim if sequence(review, repeats) returns some(proposed) and changes(review, side) returns list {
    amended(loaded, list) is some(draft)
      and draft.lines.map(line => line.states) == proposed.map(step => step.states)
  }

  amending.has_its_pairs_steps(review.rulings, side)
  amending.wants_the_settled_steps(review.rulings, side)
}
