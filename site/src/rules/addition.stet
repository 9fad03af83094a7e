// A step that the engineer has added, and where it goes as the tables' rows change around it.
//
// It follows a row of the tables, and its tie says which one if that row is paired, unpaired or
// changed by loading. `row_in` finds the row, and `placed_after` ties the step to it. If no row has
// any of the steps that it followed, it's gone.
//
// Like any step, it opens when its valves or the diagram change. `carried` also opens it when it's
// taken past another step, since she settled it for the place that it was in.
import json { Json }
import ./pair { Pair, Side }
import ./plant { State }

// What an added step goes with when its row comes apart.
pub type Tie =
  // It was added or last settled after a pair, and follows both halves.
  | pair
  // It was added after this side's step, which was unpaired, and stays with that.
  | step(side: Side)
  // Its pair has come apart before, and left it after this side's step. If it has been settled
  // there, `place` has the last step of each table that came before it.
  | half(side: Side, place: Pair?)

pub Tie is Json

// `after` is the row of the tables that it follows, though other added steps may come between.
pub data Addition {
  after: Pair,
  tie: Tie = :pair,
  name: Text,
  states: List<State>,
  is_settled: Bool,
  reason: Text,
}

pub Addition is Json { reason as "note" }

fn tie_to(row: Pair) -> Tie {
  if row.only_side() is some(side) { :step(side) } else { :pair }
}

// A step to go straight after a row of the tables, with every valve closed.
pub fn Addition.new(after: Pair, valve_count: Size) -> Addition {
  states = List.filled(valve_count, State.closed)
  Addition { after, tie: tie_to(after), name: "", states, is_settled: false, reason: "" }
}

// A new step to go straight after this one. If this stays with an unpaired step, so does that.
pub fn Addition.follower(self) -> Addition {
  fresh = Addition(@after, @states.size)
  if @tie is :step(side) { Addition { ..fresh, tie: :step(side) } } else { fresh }
}

pub fn Addition.title(self) -> Text {
  if @name.is_blank() { "Added step" } else { @name }
}

pub fn Addition.opened(self) -> Addition { Addition { ..self, is_settled: false } }

// The row that has the step that it's tied to.
fn Addition.tied_row(self, rows: [Pair]) -> Int? {
  side = match @tie {
    :pair => return none
    :step(it) | :half(it, _) => it
  }

  step = try @after.step(side)
  rows.find_where(row => row.step(side) == step)
}

// Failing that, it's the last row that has either step of the pair that it came after. So it
// follows both halves of a pair that has come apart, and outlasts a change to one of the tables.
pub fn Addition.row_in(self, rows: [Pair]) -> Int? {
  @tied_row(rows) else try rows.find_last_where(row => row.shares_a_step(@after))
}

fn place_after(rows: [Pair]) -> Pair {
  Pair {
    written: rows.last_where(row => row.written is not none)?.written,
    programmed: rows.last_where(row => row.programmed is not none)?.programmed,
  }
}

// The step, now that it comes straight after these rows.
pub fn Addition.placed_after(self, rows: [Pair]) -> Addition {
  after = rows[rows.size - 1]

  // An older page may have saved `:pair`, or no tie at all, after an unpaired step.
  was = if @tie is :pair { tie_to(@after) } else { @tie }
  tie: Tie = match (was, after.only_side()) {
    (:step(_), some(side)) => :step(side)
    (_, some(side)) => :half(side, if @is_settled { place_after(rows) } else { none })
    (:half(side, _), none) if not @is_settled => :half(side, none)

    // It has been settled after a pair again.
    (:half(_, none), none) => :pair
    else => was
  }

  Addition { ..self, after, tie }
}

// It's still with the step that it was added after, or is back where it was settled.
fn Addition.belongs_after(self, rows: [Pair]) -> Bool {
  match @tie {
    :pair => false
    :step(_) => @tied_row(rows) is not none
    :half(_, place) => place == place_after(rows)
  }
}

fn have_a_step_in_common(rows: [Pair], others: [Pair]) -> Bool {
  rows.any(row => others.any(other => row.shares_a_step(other)))
}

// Whether one of the added steps is taken past any other step as its row comes apart.
fn is_displaced(additions: [Addition], at: Size, before: [Pair], after: [Pair]) -> Bool {
  it = additions[at]
  (some(from), some(to)) = (it.row_in(before), it.row_in(after)) else return false
  if before[from] == after[to] or it.belongs_after(after[..=to]) { return false }
  have_a_step_in_common(before[from + 1..], after[..=to])
    or have_a_step_in_common(before[..from], after[to + 1..])
    or additions[at + 1..].any(later => later.row_in(after) is some(row) and row < to)
}

// The added steps, once the rows have changed. One that's been displaced has to be settled again.
pub fn carried(additions: [Addition], before: [Pair], after: [Pair]) -> List<Addition> {
  claim is_only_opened(result, additions)

  List.filled_by(additions.size, at => {
    it = additions[at]
    if is_displaced(additions, Size(at), before, after) { it.opened() } else { it }
  })
}

// They're the same steps, though some may have been opened.
pub spec fn is_only_opened(now: [Addition], was: [Addition]) -> Bool {
  now.size == was.size and every i, it in was {
    now[i] == it or now[i] == Addition { ..it, is_settled: false }
  }
}
