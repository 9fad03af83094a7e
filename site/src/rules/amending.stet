// What becomes of a step table when someone works through a list of changes to it. None of this is
// built into the page. It's what the claims on `proposal.changes` are stated in.
import ./pair { Pair, Side }
import ./plant { State, Step, have_distinct_numbers }
import ./proposal { Change, Place }
import ./ruling { Ruling }

// A step that has been added has no number yet.
pub spec data Line { number: Text?, states: [State] }

// `newest` is the position at which the last step was added.
pub spec data Draft { lines: [Line], newest: Int }

spec fn line_of(step: Step) -> Line { Line { number: step.number, states: step.states } }

// Whoever makes a change finds its step by the number alone.
spec fn Draft.find(self, step: Step) -> Int {
  @lines.find_where(line => line.number == step.number) else @lines.size
}

spec fn Draft.position(self, place: Place) -> Int {
  match place {
    :start => 0
    :after(step) => @find(step) + 1
    :after_added => @newest + 1
  }
}

pub spec fn after_moves(states: [State], moves: [(Size, State)]) -> [State] {
  (valve, state) = moves.last() else return states
  before = after_moves(states, moves[..moves.size - 1])
  if valve < before.size { before.with_item_at(valve, state) } else { before }
}

// It's none if the change names a step that isn't there.
spec fn Draft.after(self, change: Change) -> Draft? {
  match change {
    :set_valves(step, moves) => {
      at = @find(step)
      line = try @lines.get(at)
      moved = Line { ..line, states: after_moves(line.states, moves) }
      Draft { ..self, lines: @lines.with_item_at(at, moved) }
    }
    :remove(step) => {
      if @find(step) == @lines.size { return none }
      Draft { ..self, lines: @lines.without(@find(step)) }
    }
    :add(_, place, states) => {
      at = @position(place)
      if not 0 <= at <= @lines.size { return none }
      Draft { lines: @lines[..at] + [Line { number: none, states }] + @lines[at..], newest: at }
    }
  }
}

pub spec fn amended(steps: [Step], changes: [Change]) -> Draft? {
  change = changes.last() else return Draft { lines: steps.map(line_of), newest: steps.size }
  (try amended(steps, changes[..changes.size - 1])).after(change)
}

spec fn own_step(ruling: Ruling, side: Side) -> Step? {
  pair = try ruling.pair()
  if side is :written { pair.written } else { pair.programmed }
}

// One side's table, as it was loaded.
pub spec fn steps_in(pairs: [Pair], side: Side) -> [Step] {
  match side {
    :written => pairs.filter_map(pair => pair.written)
    :programmed => pairs.filter_map(pair => pair.programmed)
  }
}

pub spec fn steps_of(rulings: [Ruling], side: Side) -> [Step] {
  rulings.filter_map(ruling => own_step(ruling, side))
}

// A step that's still open stays as the table has it.
spec fn wanted_line(ruling: Ruling, side: Side) -> Line? {
  match ruling.status() {
    :settled => Line { number: own_step(ruling, side)?.number, states: ruling.states() }
    :left_out => none
    :open => line_of(try own_step(ruling, side))
  }
}

pub spec fn wanted_lines(rulings: [Ruling], side: Side) -> [Line] {
  rulings.filter_map(ruling => wanted_line(ruling, side))
}

// The rest of this file is the proof, which goes through the rulings a row at a time.

// The lines that are `done` come first, `place` is just after them, and the `rest` of the table
// follows. No number in the rest could be taken for another.
spec fn Draft.is_part_way(self, done: [Line], place: Place, rest: [Step]) -> Bool {
  opaque
  @lines == done + rest.map(line_of)
    and @position(place) == done.size
    and have_distinct_numbers(rest)
    and every line in done {
      every step in rest { line.number != step.number }
    }
}

proof fn removes(draft: Draft, done: [Line], place: Place, step: Step, rest: [Step]) {
  require draft.is_part_way(done, place, [step] + rest)
  claim draft.after(:remove(step)) is some(next) and next.is_part_way(done, place, rest)
}

proof fn sets(draft: Draft, done: [Line], place: Place, step: Step, rest: [Step]) {
  require draft.is_part_way(done, place, [step] + rest)
  claim every moves: List<(Size, State)> {
    line = Line { number: step.number, states: after_moves(step.states, moves) }
    draft.after(:set_valves(step, moves)) is some(next)
      and next.is_part_way(done + [line], :after(step), rest)
  }
}

// The changes deal with the rulings before `row`, and have left the rest of the table alone.
pub spec fn is_on_course(
  rulings: [Ruling],
  side: Side,
  row: Int,
  changes: [Change],
  place: Place,
) -> Bool {
  (done, rest) = (wanted_lines(rulings[..row], side), steps_of(rulings[row..], side))
  if have_distinct_numbers(steps_of(rulings, side)) {
    amended(steps_of(rulings, side), changes) is some(draft)
      and draft.is_part_way(done, place, rest)
  } else {
    true
  }
}

// There's a claim here for each thing that `changes` may do about a row.
pub proof fn stays_on_course(
  rulings: [Ruling],
  side: Side,
  row: Size,
  changes: [Change],
  place: Place,
) {
  require row < rulings.size and is_on_course(rulings, side, row, changes, place)

  spec (ruling, next) = (rulings[row], row + 1)
  claim if own_step(ruling, side) is some(step) and wanted_line(ruling, side) == line_of(step) {
    is_on_course(rulings, side, next, changes, :after(step))
  }

  claim if own_step(ruling, side) is some(step) and ruling.status() is :left_out {
    is_on_course(rulings, side, next, changes + [:remove(step)], place)
  }

  claim if own_step(ruling, side) is some(step) and ruling.status() is :settled {
    every moves: List<(Size, State)> {
      if after_moves(step.states, moves) == ruling.states() {
        is_on_course(rulings, side, next, changes + [:set_valves(step, moves)], :after(step))
      }
    }
  }

  claim if own_step(ruling, side) is none and ruling.status() is :settled {
    every name: Text {
      is_on_course(
        rulings,
        side,
        next,
        changes + [:add(name, place, ruling.states())],
        :after_added,
      )
    }
  }

  claim if own_step(ruling, side) is none and ruling.status() is not :settled {
    is_on_course(rulings, side, next, changes, place)
  }

  spec (done, rest) = (wanted_lines(rulings[..row], side), steps_of(rulings[next..], side))
  prove steps_of(rulings[row..], side)
    == if own_step(ruling, side) is some(step) { [step] + rest } else { rest }
  prove wanted_lines(rulings[..next], side)
    == if wanted_line(ruling, side) is some(line) { done + [line] } else { done }
  if have_distinct_numbers(steps_of(rulings, side))
      and amended(steps_of(rulings, side), changes) is some(draft) {
    if own_step(ruling, side) is some(step) {
      removes(draft, done, place, step, rest)
      sets(draft, done, place, step, rest)
    }
  }
}

pub proof fn has_its_pairs_steps(rulings: [Ruling], side: Side) {
  claim steps_of(rulings, side) == steps_in(rulings.filter_map(ruling => ruling.pair()), side)

  if rulings.size > 0 { has_its_pairs_steps(rulings[..rulings.size - 1], side) }
}

pub proof fn wants_the_settled_steps(rulings: [Ruling], side: Side) {
  spec (lines, settled) =
    (wanted_lines(rulings, side), rulings.filter(ruling => ruling.status() is :settled))
  claim if rulings.all(ruling => ruling.status() is not :open) {
    lines.size == settled.size and every i, line in lines { line.states == settled[i].states() }
  }

  if rulings.size > 0 { wants_the_settled_steps(rulings[..rulings.size - 1], side) }
}
