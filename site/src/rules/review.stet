// The engineer's ruling on each row, which is a pair of steps, an unpaired step or one that she has
// added. Only this file can change them, so the claims on Review hold whatever the page does, and
// whatever it finds in the browser's storage.
import json { Json }
import ./addition { Addition, Tie }
import ./danger { is_dangerous }
import ./pair { Pair, Side }
import ./plant { Plant, State, Step }
import ./warning { Concerns, is_warned_of }

pub type Status = open | settled | left_out

// `choices` has the state that's proposed for each valve, or none until that's been chosen. A step
// that the engineer has added has no `pair`, and only such a step has an `own_name` or a `tie`.
pub data Ruling {
  pair: Pair?,
  choices: List<State?>,
  status: Status = :open,
  reason: Text = "",
  own_name: Text = "",
  tie: Tie = :pair,
}

pub Ruling is Json { reason as "note" }

pub const max_added = 50

pub fn Ruling.is_added(self) -> Bool { @pair is none }

pub fn Ruling.step(self, side: Side) -> read Step? { (try @pair).step(side) }

pub fn Ruling.name(self) -> Text {
  if @pair is some(pair) { return pair.lead().name }
  if @own_name.is_blank() { "Added step" } else { @own_name }
}

// The state that a valve starts in, unless the two steps disagree about it.
pub fn Ruling.agreed(self, valve: Size) -> State? {
  if @pair is some(pair) { pair.agreed(valve) } else { State.closed }
}

// It's in just one of the tables.
pub fn Ruling.can_be_left_out(self) -> Bool { @pair is some(pair) and not pair.has_both() }

// Where the two steps agree, there's nothing to choose.
fn Ruling.fresh(pair: Pair) -> Ruling {
  claim result.pair == pair and is_untouched(result) and result.reason == ""

  Ruling { pair, choices: List.filled_by(pair.lead().states.size, valve => pair.agreed(valve)) }
}

pub fn Ruling.is_chosen(self) -> Bool { @choices.all(choice => choice is not none) }

// The proposed states, with a valve taken to be closed until it's chosen.
pub fn Ruling.states(self) -> List<State> {
  claim result.size == @choices.size
  claim every valve, choice in @choices {
    if choice is some(state) { result[valve] == state }
  }

  @choices.map(choice => choice else State.closed)
}

// Whether a valve is proposed in a state that neither table gives it.
pub fn Ruling.overrules(self, valve: Size) -> Bool {
  not @is_added() and @agreed(valve) is some(state) and @choices[valve] != state
}

pub type Refusal = unchosen | dangerous | in_both_tables | added | not_added | too_many

pub type Review { pub readonly plant: Plant, pub readonly rulings: List<Ruling> }
  claim every ruling in @rulings { is_sound(@plant, ruling) }

pub spec fn is_sound(plant: Plant, ruling: Ruling) -> Bool {
  (if ruling.pair is some(pair) { pair.fits(plant) } else { true })
    and ruling.choices.size == plant.valves.size
    and match ruling.status {
      :open => true
      :settled => can_settle(plant, ruling)
      :left_out => ruling.can_be_left_out()
    }
}

// Each valve has its one state, and no open path leads to finished product.
pub spec fn can_settle(plant: Plant, ruling: Ruling) -> Bool {
  (every choice in ruling.choices { choice is not none })
    and not is_dangerous(plant, ruling.states())
}

// It's open, and proposes a state for just the valves on which its steps don't disagree.
spec fn is_untouched(ruling: Ruling) -> Bool {
  ruling.status is :open and every valve, choice in ruling.choices {
    match (ruling.step(:written)?.states.get(valve), ruling.step(:programmed)?.states.get(valve)) {
      (some(ours), some(theirs)) => if ours == theirs { choice == ours } else { choice is none }
      (only, none) | (none, only) => choice == only
    }
  }
}

// Takes up an earlier ruling on a pair. One that no longer stands is opened again.
fn resume(plant: Plant, pair: Pair, earlier: [Ruling]) -> Ruling {
  require pair.fits(plant)
  claim is_sound(plant, result) and result.pair == pair
  claim is_resumed(plant, result, earlier)

  ruling = earlier.first_where(it => it.pair == pair and it.choices.size == plant.valves.size)
    else return Ruling.fresh(pair)
  stands = match ruling.status {
    :open => true
    :settled => ruling.is_chosen() and danger.is_safe(plant, ruling.states())
    :left_out => not pair.has_both()
  }

  if stands { ruling } else { Ruling { ..ruling, status: :open } }
}

// A ruling is the earlier one on its pair, or starts afresh if there's none. So nothing is decided
// for the engineer, and nothing that she decided is lost unless it no longer stands.
spec fn is_resumed(plant: Plant, ruling: Ruling, earlier: [Ruling]) -> Bool {
  match earlier.first_where(it => it.pair == ruling.pair and it.choices.size == plant.valves.size) {
    some(saved) if is_sound(plant, saved) => ruling == saved
    some(saved) => ruling == Ruling { ..saved, status: :open }
    none => is_untouched(ruling) and ruling.reason == ""
  }
}

pub fn Review.new(plant: Plant, pairs: [Pair], earlier: [Ruling] = []) -> Review {
  require pairs.all(pair => pair.fits(plant))
  claim result.plant == plant
  claim result.rulings.map(ruling => ruling.pair) == pairs.map(pair => some(pair))
  claim every ruling in result.rulings { is_resumed(plant, ruling, earlier) }

  Review { plant, rulings: pairs.map(pair => resume(plant, pair, earlier)) }
}

// Puts each added step back in a new review, after its row, unless that's gone. One that no longer
// stands is opened.
pub fn Review.with_additions(self, additions: [Addition]) -> Review {
  claim result.plant == @plant
  claim result.rulings.filter(it => it.pair is not none)
    == @rulings.filter(it => it.pair is not none)

  // It decides nothing by itself.
  claim every ruling in result.rulings {
    @rulings.has(ruling) or any it in additions { is_restored(@plant, ruling, it) }
  }

  fitting = additions.filter(it => it.states.size == @plant.valves.size)
  pairs = @rulings.filter_map(it => it.pair)
  rows = fitting.map(it => it.row_in(pairs))
  var rulings = List<Ruling>()
  for row, ruling in @rulings {
    rulings.push(ruling)
    for at, its_row in rows {
      if its_row == row { rulings.push(restore(@plant, fitting[at], pairs[..=row])) }
    }
  }

  Review { plant: @plant, rulings }
}

spec fn is_restored(plant: Plant, ruling: Ruling, addition: Addition) -> Bool {
  saved = Ruling { ..addition.ruling(), tie: ruling.tie }
  ruling == if is_sound(plant, saved) { saved } else { Ruling { ..saved, status: :open } }
}

fn restore(plant: Plant, addition: Addition, above: [Pair]) -> Ruling {
  require addition.states.size == plant.valves.size
  claim is_sound(plant, result) and is_restored(plant, result, addition)

  ruling = Ruling { ..addition.ruling(), tie: addition.tie_after(above) }
  stands = ruling.status is :open or danger.is_safe(plant, ruling.states())
  if stands { ruling } else { Ruling { ..ruling, status: :open } }
}

// One row has this ruling now. The plant and all the other rows are as they were.
spec fn Review.revises(self, before: Review, row: Size, ruling: Ruling) -> Bool {
  @plant == before.plant and @rulings == before.rulings.with_item_at(row, ruling)
}

// A step that's changed has to be settled again.
spec fn Ruling.with_choices(self, choices: List<State?>) -> Ruling {
  if choices == @choices { self } else { Ruling { ..self, choices, status: :open } }
}

pub fn Review.choose(edit self, row: Size, valve: Size, state: State) {
  require row < @rulings.size and valve < @plant.valves.size
  spec was = old @rulings[row]
  claim @rulings[row].choices == was.choices.with_item_at(valve, state)
  claim @revises(old self, row, was.with_choices(@rulings[row].choices))

  if @rulings[row].choices[valve] == state { return }
  @rulings[row].status = :open
  @rulings[row].choices[valve] = state
}

// Takes every valve from one side's step.
pub fn Review.follow(edit self, row: Size, side: Side) {
  require row < @rulings.size
  spec was = old @rulings[row]
  claim @rulings[row].choices == match was.step(side) {
    some(step) => step.states.map(state => some(state))
    none => was.choices
  }

  claim @revises(old self, row, was.with_choices(@rulings[row].choices))

  step = copy @rulings[row].step(side) else return
  for valve, state in step.states {
    // The valves so far have been chosen, and the rest haven't been touched.
    invariant @revises(old self, row, was.with_choices(@rulings[row].choices))
    invariant @rulings[row].choices[valve..] == was.choices[valve..]

    @choose(row, valve, state)
  }
}

pub fn Review.settle(edit self, row: Size) {
  require row < @rulings.size
  claim succeeds == can_settle(@plant, old @rulings[row])
  claim if fails { identical(self, old self) }
  claim if succeeds {
    @revises(old self, row, Ruling { ..old @rulings[row], status: :settled })
  }

  if not @rulings[row].is_chosen() { fail Refusal.unchosen }
  if not danger.is_safe(@plant, @rulings[row].states()) { fail Refusal.dangerous }
  @rulings[row].status = :settled
}

// A step that both tables have can't be dropped by one click, and an added one is removed instead.
pub fn Review.leave_out(edit self, row: Size) {
  require row < @rulings.size
  spec was = old @rulings[row]
  claim succeeds == (was.pair is some(pair) and (pair.written is none or pair.programmed is none))
  claim if fails { identical(self, old self) }
  claim if succeeds { @revises(old self, row, Ruling { ..was, status: :left_out }) }

  if @rulings[row].is_added() { fail Refusal.added }
  if not @rulings[row].can_be_left_out() { fail Refusal.in_both_tables }
  @rulings[row].status = :left_out
}

pub fn Review.reopen(edit self, row: Size) {
  require row < @rulings.size
  claim @revises(old self, row, Ruling { ..old @rulings[row], status: :open })

  @rulings[row].status = :open
}

pub fn Review.set_reason(edit self, row: Size, reason: Str) {
  require row < @rulings.size
  claim @revises(old self, row, Ruling { ..old @rulings[row], reason })

  @rulings[row].reason = reason
}

pub fn Review.added_count(self) -> Int { @rulings.count(ruling => ruling.is_added()) }

// Puts a new step straight after the row. It's open, with every valve closed. After an added step
// that stays with an unpaired one, it stays with that too.
pub fn Review.add_after(edit self, row: Size) {
  require row < @rulings.size
  claim succeeds == ((old @rulings).count(ruling => ruling.pair is none) < 50)
  claim if fails { identical(self, old self) }
  claim if succeeds {
    added = @rulings[row + 1]
    @plant == old @plant
      and @rulings == (old @rulings)[..=row] + [added] + (old @rulings)[row + 1..]
      and added.pair is none
      and added.status is :open
      and every choice in added.choices { choice == State.closed }
  }

  if @added_count() >= max_added { fail Refusal.too_many }
  closed = List.filled(@plant.valves.size, some(State.closed))
  tie = if @rulings[row].tie is :step(side) { Tie.step(side) } else { :pair }
  @rulings.insert(row + 1, Ruling { pair: none, choices: closed, tie })
}

pub fn Review.remove(edit self, row: Size) {
  require row < @rulings.size
  claim succeeds == ((old @rulings[row]).pair is none)
  claim if fails { identical(self, old self) }
  claim if succeeds {
    @plant == old @plant and @rulings == (old @rulings).without(row)
  }

  if not @rulings[row].is_added() { fail Refusal.not_added }
  _ = @rulings.remove(row)
}

pub fn Review.rename(edit self, row: Size, own_name: Str) {
  require row < @rulings.size
  claim succeeds == ((old @rulings[row]).pair is none)
  claim if fails { identical(self, old self) }
  claim if succeeds {
    @revises(old self, row, Ruling { ..old @rulings[row], own_name })
  }

  if not @rulings[row].is_added() { fail Refusal.not_added }
  @rulings[row].own_name = own_name
}

// Its two steps are the same, safe and free of warnings, and it's open with just their states.
spec fn is_routine(plant: Plant, concerns: Concerns, ruling: Ruling) -> Bool {
  ruling.status is :open
    and ruling.pair is some(pair)
    and pair.written is some(written)
    and pair.programmed is some(programmed)
    and written.states == programmed.states
    and ruling.choices == written.states.map(state => some(state))
    and not is_dangerous(plant, written.states)
    and not is_warned_of(plant, concerns, pair)
}

// The rows that can be settled together, without being looked at.
pub fn Review.routine_rows(self, concerns: Concerns) -> List<Size> {
  claim every row: Size {
    result.has(row) == (row < @rulings.size and is_routine(@plant, concerns, @rulings[row]))
  }

  var rows = List<Size>()
  for row, ruling in @rulings {
    pair = ruling.pair else continue
    is_fresh = ruling.status is :open and ruling.choices == Ruling.fresh(pair).choices
    if is_fresh
        and pair.disputed().is_empty()
        and pair.verdict(@plant) is :same
        and not warning.has_warning(@plant, concerns, pair) {
      rows.push(row)
    }
  }

  rows
}

pub fn Review.settle_routine_rows(edit self, concerns: Concerns) {
  claim @plant == old @plant and @rulings.size == (old @rulings).size
  claim every row, was in old @rulings {
    @rulings[row]
      == if is_routine(@plant, concerns, was) { Ruling { ..was, status: :settled } } else { was }
  }

  // A step with a warning is never settled as one of a batch, and nor is an added one.
  claim every row, was in old @rulings {
    needs_a_look = if was.pair is some(pair) { is_warned_of(@plant, concerns, pair) } else { true }
    if needs_a_look { @rulings[row] == was }
  }

  routine = @routine_rows(concerns)
  for done, row in routine {
    invariant every at, was in old @rulings {
      @rulings[at] == if routine[..done].has(at) { Ruling { ..was, status: :settled } } else { was }
    }

    @rulings[row].status = :settled
  }
}

// For each row, the position of its pair among the pairs, or none if it's an added step.
pub fn Review.pair_positions(self) -> List<Size?> {
  var found = List<Size?>(), count: Size = 0
  for ruling in @rulings {
    found.push(if ruling.is_added() { none } else { count })
    if not ruling.is_added() { count += 1 }
  }

  found
}

// The first open row after this one, going round to the start if it has to.
pub fn Review.next_open(self, after: Size) -> Size? {
  for offset in 1..=@rulings.size {
    row = (after + offset) % @rulings.size
    if @rulings[row].status is :open { return Size(row) }
  }

  none
}
