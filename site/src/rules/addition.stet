// An added step as it's kept, with the row of the tables that it follows.
import json { Json }
import ./pair { Pair, Side }
import ./plant { State }
import ./review { Ruling }

// What an added step goes with when its row comes apart.
pub type Tie =
  // It was added after a pair, and follows both halves.
  | pair
  // It was added after this side's step, which was unpaired, and stays with that.
  | step(side: Side)
  // Its pair has come apart before, and left it after this side's step. If it has been settled
  // there, `place` has the last step of each table that came before it.
  | half(side: Side, place: Pair?)

pub Tie is Json

pub data Addition {
  after: Pair,
  tie: Tie = :pair,
  name: Text,
  states: List<State>,
  is_settled: Bool,
  reason: Text,
}

pub Addition is Json { reason as "note" }

pub fn Addition.ruling(self) -> Ruling {
  Ruling {
    pair: none,
    choices: @states.map(state => some(state)),
    status: if @is_settled { :settled } else { :open },
    reason: @reason,
    own_name: @name,
    tie: @tie,
  }
}

// The row that has the step that it's tied to.
fn Addition.tied_row(self, rows: [Pair]) -> Int? {
  side = match @tie {
    :pair => return none
    :step(it) | :half(it, _) => it
  }

  step = try @after.step(side)
  rows.find_where(row => row.step(side) == step)
}

// Failing that, it's the last row that has either step of the pair that it came after. So it
// follows both halves of a pair that has come apart, and outlasts a change to one of the tables.
pub fn Addition.row_in(self, rows: [Pair]) -> Int? {
  @tied_row(rows) else try rows.find_last_where(row => row.shares_a_step(@after))
}

fn place_after(rows: [Pair]) -> Pair {
  Pair {
    written: rows.last_where(row => row.written is not none)?.written,
    programmed: rows.last_where(row => row.programmed is not none)?.programmed,
  }
}

// Its tie, now that it comes straight after these rows.
pub fn Addition.tie_after(self, rows: [Pair]) -> Tie {
  // A step that has just been added after an unpaired one has no side yet.
  tie = if @tie is :pair and @after.only_side() is some(side) { Tie.step(side) } else { @tie }
  match (tie, rows[rows.size - 1].only_side()) {
    (:step(_), some(side)) => :step(side)
    (_, some(side)) => :half(side, if @is_settled { place_after(rows) } else { none })
    (:half(side, _), none) if not @is_settled => :half(side, none)

    // It has been settled after a pair again.
    (:half(_, none), none) => :pair
    else => tie
  }
}

// It's still with the step that it was added after, or is back where it was settled.
fn Addition.belongs_after(self, rows: [Pair]) -> Bool {
  match @tie {
    :pair => false
    :step(_) => @tied_row(rows) is not none
    :half(_, place) => place == place_after(rows)
  }
}

fn have_a_step_in_common(rows: [Pair], others: [Pair]) -> Bool {
  rows.any(row => others.any(other => row.shares_a_step(other)))
}

// Whether one of the added steps is taken past any other step as its row comes apart.
fn is_displaced(additions: [Addition], at: Size, before: [Pair], after: [Pair]) -> Bool {
  it = additions[at]
  (some(from), some(to)) = (it.row_in(before), it.row_in(after)) else return false
  if before[from] == after[to] or it.belongs_after(after[..=to]) { return false }
  have_a_step_in_common(before[from + 1..], after[..=to])
    or have_a_step_in_common(before[..from], after[to + 1..])
    or additions[at + 1..].any(later => later.row_in(after) is some(row) and row < to)
}

// The added steps, once the rows have changed. One that's been displaced has to be settled again.
pub fn carried(additions: [Addition], before: [Pair], after: [Pair]) -> List<Addition> {
  claim is_only_opened(result, additions)

  List.filled_by(additions.size, at => {
    it = additions[at]
    if is_displaced(additions, Size(at), before, after) {
      Addition { ..it, is_settled: false }
    } else {
      it
    }
  })
}

// They're the same steps, though some may have been opened.
pub spec fn is_only_opened(now: [Addition], was: [Addition]) -> Bool {
  now.size == was.size and every i, it in was {
    now[i] == it or now[i] == Addition { ..it, is_settled: false }
  }
}

// The added steps among a review's rows, in order.
pub fn additions_in(rows: [Ruling]) -> List<Addition> {
  var additions = List<Addition>(), latest: read Pair? = none
  for row in rows {
    if row.pair is some(pair) {
      latest = pair
    } else {
      additions.push(Addition {
        after: latest else panic("a step is added after a row"),
        tie: row.tie,
        name: row.own_name,
        states: row.states(),
        is_settled: row.status is :settled,
        reason: row.reason,
      })
    }
  }

  additions
}
