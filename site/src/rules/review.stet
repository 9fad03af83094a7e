// The engineer's ruling on each row, which is a pair of steps, an unpaired step or one that she has
// added. Only this file can change them, so the claims on Review hold whatever the page does, and
// whatever it finds in the browser's storage.
import ./addition { Addition }
import ./danger { is_dangerous }
import ./pair { Pair, Side }
import ./plant { Plant, State }
import ./ruling { PairRuling, Ruling }
import ./warning { Concerns, is_warned_of }

pub const max_added = 50

pub type Refusal = unchosen | dangerous | in_both_tables | added | not_added | too_many

pub type Review { pub readonly plant: Plant, pub readonly rulings: List<Ruling> }
  claim every ruling in @rulings { is_sound(@plant, ruling) }

pub spec fn is_sound(plant: Plant, ruling: Ruling) -> Bool {
  (if ruling.pair() is some(pair) { pair.fits(plant) } else { true })
    and ruling.choices().size == plant.valves.size
    and match ruling.status() {
      :open => true
      :settled => can_settle(plant, ruling)
      :left_out => ruling.can_be_left_out()
    }
}

// Each valve has its one state, and no open path leads to finished product.
pub spec fn can_settle(plant: Plant, ruling: Ruling) -> Bool {
  (every choice in ruling.choices() { choice is not none })
    and not is_dangerous(plant, ruling.states())
}

// It's open, and proposes a state for just the valves on which its steps don't disagree.
spec fn is_untouched(ruling: PairRuling) -> Bool {
  ruling.status is :open and every valve, choice in ruling.choices {
    match (ruling.pair.written?.states.get(valve), ruling.pair.programmed?.states.get(valve)) {
      (some(ours), some(theirs)) => if ours == theirs { choice == ours } else { choice is none }
      (only, none) | (none, only) => choice == only
    }
  }
}

// Where the two steps agree, there's nothing to choose.
fn fresh(pair: Pair) -> PairRuling {
  claim result.pair == pair and is_untouched(result) and result.reason == ""

  PairRuling { pair, choices: List.filled_by(pair.lead().states.size, valve => pair.agreed(valve)) }
}

// The ruling is the saved one, which is opened again if it no longer stands.
spec fn is_taken_up(plant: Plant, ruling: Ruling, saved: Ruling) -> Bool {
  ruling == if is_sound(plant, saved) { saved } else { saved.with_status(:open) }
}

fn take_up(plant: Plant, take saved: Ruling) -> Ruling {
  require saved.choices().size == plant.valves.size
  require if saved.pair() is some(pair) { pair.fits(plant) } else { true }
  claim is_sound(plant, result) and is_taken_up(plant, result, saved)

  stands = match saved.status() {
    :open => true
    :settled => saved.is_chosen() and danger.is_safe(plant, saved.states())
    :left_out => saved.can_be_left_out()
  }

  var ruling = saved
  if not stands { ruling.set_settled(false) }
  ruling
}

// A ruling is the earlier one on its pair, or starts afresh if there's none. So nothing is decided
// for the engineer, and nothing that she decided is lost unless it no longer stands.
spec fn is_resumed(plant: Plant, ruling: Ruling, earlier: [PairRuling]) -> Bool {
  ruling is :on_pair(now)
    and match earlier.first_where(
      it => it.pair == now.pair and it.choices.size == plant.valves.size
    ) {
      some(saved) => is_taken_up(plant, ruling, :on_pair(saved))
      none => is_untouched(now) and now.reason == ""
    }
}

fn resume(plant: Plant, pair: Pair, earlier: [PairRuling]) -> Ruling {
  require pair.fits(plant)
  claim is_sound(plant, result) and result.pair() == pair
  claim is_resumed(plant, result, earlier)

  saved = earlier.first_where(it => it.pair == pair and it.choices.size == plant.valves.size)
    else return :on_pair(fresh(pair))
  take_up(plant, :on_pair(saved))
}

pub fn Review.new(plant: Plant, pairs: [Pair], earlier: [PairRuling] = []) -> Review {
  require pairs.all(pair => pair.fits(plant))
  claim result.plant == plant
  claim result.rulings.map(ruling => ruling.pair()) == pairs.map(pair => some(pair))
  claim every ruling in result.rulings { is_resumed(plant, ruling, earlier) }

  Review { plant, rulings: pairs.map(pair => resume(plant, pair, earlier)) }
}

// The rulings on the tables' own rows, in order.
pub fn Review.pair_rulings(self) -> List<PairRuling> {
  claim result.map(it => Ruling.on_pair(it)) == @rulings.filter(it => it is :on_pair(_))

  @rulings.filter_map(it => it.pair_ruling())
}

pub fn Review.pairs(self) -> List<Pair> { @rulings.filter_map(it => it.pair()) }
pub fn Review.additions(self) -> List<Addition> { @rulings.filter_map(it => it.addition()) }

// It's the saved step, though it may follow another row now.
spec fn is_restored(plant: Plant, ruling: Ruling, saved: Addition) -> Bool {
  ruling is :added(now)
    and is_taken_up(plant, ruling, :added(Addition { ..saved, after: now.after, tie: now.tie }))
}

fn restore(plant: Plant, saved: Addition, above: [Pair]) -> Ruling {
  require saved.states.size == plant.valves.size
  claim is_sound(plant, result) and is_restored(plant, result, saved)

  take_up(plant, :added(saved.placed_after(above)))
}

// Puts each added step back in a new review, after its row, unless that's gone.
pub fn Review.with_additions(self, additions: [Addition]) -> Review {
  claim result.plant == @plant
  claim result.rulings.filter(it => not it.is_added()) == @rulings.filter(it => not it.is_added())

  // It decides nothing by itself.
  claim every ruling in result.rulings {
    @rulings.has(ruling) or any it in additions { is_restored(@plant, ruling, it) }
  }

  fitting = additions.filter(it => it.states.size == @plant.valves.size)
  pairs = @pairs()
  rows = fitting.map(it => it.row_in(pairs))
  var rulings = List<Ruling>()
  for row, ruling in @rulings {
    rulings.push(ruling)
    for at, its_row in rows {
      if its_row == row { rulings.push(restore(@plant, fitting[at], pairs[..=row])) }
    }
  }

  Review { plant: @plant, rulings }
}

// One row has this ruling now. The plant and all the other rows are as they were.
spec fn Review.revises(self, before: Review, row: Size, ruling: Ruling) -> Bool {
  @plant == before.plant and @rulings == before.rulings.with_item_at(row, ruling)
}

pub fn Review.choose(edit self, row: Size, valve: Size, state: State) {
  require row < @rulings.size and valve < @plant.valves.size
  spec was = old @rulings[row]
  claim @rulings[row].choices() == was.choices().with_item_at(valve, state)
  claim @revises(old self, row, was.with_choices_of(@rulings[row]))

  if @rulings[row].choice(valve) == state { return }
  @rulings[row].set_settled(false)
  @rulings[row].set_choice(valve, state)
}

// Takes every valve from one side's step.
pub fn Review.follow(edit self, row: Size, side: Side) {
  require row < @rulings.size
  spec was = old @rulings[row]
  claim @rulings[row].choices() == match was.step(side) {
    some(step) => step.states.map(state => some(state))
    none => was.choices()
  }

  claim @revises(old self, row, was.with_choices_of(@rulings[row]))

  step = copy @rulings[row].step(side) else return
  for valve, state in step.states {
    // The valves so far have been chosen, and the rest haven't been touched.
    invariant @revises(old self, row, was.with_choices_of(@rulings[row]))
    invariant @rulings[row].choices()[valve..] == was.choices()[valve..]

    @choose(row, valve, state)
  }
}

pub fn Review.settle(edit self, row: Size) {
  require row < @rulings.size
  claim succeeds == can_settle(@plant, old @rulings[row])
  claim if fails { identical(self, old self) }
  claim if succeeds {
    @revises(old self, row, (old @rulings[row]).with_status(:settled))
  }

  if not @rulings[row].is_chosen() { fail Refusal.unchosen }
  if not danger.is_safe(@plant, @rulings[row].states()) { fail Refusal.dangerous }
  @rulings[row].set_settled(true)
}

// A step that both tables have can't be dropped by one click, and an added one is removed instead.
pub fn Review.leave_out(edit self, row: Size) {
  require row < @rulings.size
  spec was = old @rulings[row]
  claim succeeds == (was.pair() is some(pair) and (pair.written is none or pair.programmed is none))
  claim if fails { identical(self, old self) }
  claim if succeeds { @revises(old self, row, was.with_status(:left_out)) }

  match edit @rulings[row] {
    :added(_) => fail Refusal.added
    :on_pair(it) if it.pair.has_both() => fail Refusal.in_both_tables
    :on_pair(it) => it.status = :left_out
  }
}

pub fn Review.reopen(edit self, row: Size) {
  require row < @rulings.size
  claim @revises(old self, row, (old @rulings[row]).with_status(:open))

  @rulings[row].set_settled(false)
}

pub fn Review.set_reason(edit self, row: Size, reason: Str) {
  require row < @rulings.size
  claim @revises(old self, row, (old @rulings[row]).with_reason(reason))

  @rulings[row].set_reason(reason)
}

pub fn Review.added_count(self) -> Int { @rulings.count(ruling => ruling.is_added()) }

// Puts a new step straight after the row. It's open, with every valve closed.
pub fn Review.add_after(edit self, row: Size) {
  require row < @rulings.size
  claim succeeds == ((old @rulings).count(ruling => ruling.is_added()) < 50)
  claim if fails { identical(self, old self) }
  claim if succeeds {
    added = @rulings[row + 1]
    @plant == old @plant
      and @rulings == (old @rulings)[..=row] + [added] + (old @rulings)[row + 1..]
      and added.is_added()
      and added.status() is :open
      and every choice in added.choices() { choice == State.closed }
  }

  if @added_count() >= max_added { fail Refusal.too_many }
  addition = match @rulings[row] {
    :on_pair(above) => Addition(above.pair, @plant.valves.size)
    :added(above) => above.follower()
  }

  @rulings.insert(row + 1, :added(addition))
}

pub fn Review.remove(edit self, row: Size) {
  require row < @rulings.size
  claim succeeds == (old @rulings[row]).is_added()
  claim if fails { identical(self, old self) }
  claim if succeeds {
    @plant == old @plant and @rulings == (old @rulings).without(row)
  }

  if not @rulings[row].is_added() { fail Refusal.not_added }
  _ = @rulings.remove(row)
}

pub fn Review.rename(edit self, row: Size, name: Str) {
  require row < @rulings.size
  claim succeeds == (old @rulings[row]).is_added()
  claim if fails { identical(self, old self) }
  claim if old @rulings[row] is :added(was) {
    @revises(old self, row, :added(Addition { ..was, name }))
  }

  match edit @rulings[row] {
    :on_pair(_) => fail Refusal.not_added
    :added(it) => it.name = name
  }
}

// Its two steps are the same, safe and free of warnings, and it's open with just their states.
spec fn is_routine(plant: Plant, concerns: Concerns, ruling: Ruling) -> Bool {
  ruling.status() is :open
    and ruling.pair() is some(pair)
    and pair.written is some(written)
    and pair.programmed is some(programmed)
    and written.states == programmed.states
    and ruling.choices() == written.states.map(state => some(state))
    and not is_dangerous(plant, written.states)
    and not is_warned_of(plant, concerns, pair)
}

// The rows that can be settled together, without being looked at.
pub fn Review.routine_rows(self, concerns: Concerns) -> List<Size> {
  claim every row: Size {
    result.has(row) == (row < @rulings.size and is_routine(@plant, concerns, @rulings[row]))
  }

  var rows = List<Size>()
  for row, ruling in @rulings {
    :on_pair(it) = ruling else continue
    pair = it.pair
    is_fresh = it.status is :open and it.choices == fresh(pair).choices
    if is_fresh
        and pair.disputed().is_empty()
        and pair.verdict(@plant) is :same
        and not warning.has_warning(@plant, concerns, pair) {
      rows.push(row)
    }
  }

  rows
}

pub fn Review.settle_routine_rows(edit self, concerns: Concerns) {
  claim @plant == old @plant and @rulings.size == (old @rulings).size
  claim every row, was in old @rulings {
    @rulings[row] == if is_routine(@plant, concerns, was) { was.with_status(:settled) } else { was }
  }

  // A step with a warning is never settled as one of a batch, and nor is an added one.
  claim every row, was in old @rulings {
    needs_a_look = if was.pair() is some(pair) {
      is_warned_of(@plant, concerns, pair)
    } else {
      true
    }

    if needs_a_look { @rulings[row] == was }
  }

  routine = @routine_rows(concerns)
  for done, row in routine {
    invariant every at, was in old @rulings {
      @rulings[at] == if routine[..done].has(at) { was.with_status(:settled) } else { was }
    }

    @rulings[row].set_settled(true)
  }
}

// For each row, the position of its pair among the pairs, or none if it's an added step.
pub fn Review.pair_positions(self) -> List<Size?> {
  var found = List<Size?>(), count: Size = 0
  for ruling in @rulings {
    found.push(if ruling.is_added() { none } else { count })
    if not ruling.is_added() { count += 1 }
  }

  found
}

// The first open row after this one, going round to the start if it has to.
pub fn Review.next_open(self, after: Size) -> Size? {
  for offset in 1..=@rulings.size {
    row = (after + offset) % @rulings.size
    if @rulings[row].status() is :open { return Size(row) }
  }

  none
}
