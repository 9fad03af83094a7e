// The engineer's rulings on each pair of steps. Only this file can change them, so the claims on
// Review hold whatever the page does, and whatever it finds in the browser's storage.
import json { Json }
import ./danger { is_dangerous }
import ./pair { Pair, Side }
import ./plant { Plant, State }

pub type Status = open | settled | left_out

// `choices` has the state that's proposed for each valve, or none until that's been chosen.
pub data Ruling { pair: Pair, choices: List<State?>, status: Status = :open, note: Text = "" }
pub Ruling is Json

// Where the two steps agree, there's nothing to choose.
fn Ruling.fresh(pair: Pair) -> Ruling {
  Ruling { pair, choices: List.filled_by(pair.lead().states.size, valve => pair.agreed(valve)) }
}

pub fn Ruling.is_chosen(self) -> Bool { @choices.all(choice => choice is not none) }

// The proposed states, with a valve taken to be closed until it's chosen.
pub fn Ruling.states(self) -> List<State> {
  claim result.size == @choices.size
  claim every valve, choice in @choices {
    if choice is some(state) { result[valve] == state }
  }

  @choices.map(choice => choice else State.closed)
}

// Whether a valve is proposed in a state that neither table gives it.
pub fn Ruling.overrules(self, valve: Size) -> Bool {
  @pair.agreed(valve) is some(state) and @choices[valve] != state
}

pub type Refusal = unchosen | dangerous | in_both_tables

pub type Review { pub readonly plant: Plant, pub readonly rulings: List<Ruling> }
  claim every ruling in @rulings { is_sound(@plant, ruling) }

pub spec fn is_sound(plant: Plant, ruling: Ruling) -> Bool {
  ruling.pair.fits(plant) and ruling.choices.size == plant.valves.size and match ruling.status {
    :open => true
    :settled => can_settle(plant, ruling)
    :left_out => not ruling.pair.has_both()
  }
}

// Each valve has its one state, and no open path leads to finished product.
pub spec fn can_settle(plant: Plant, ruling: Ruling) -> Bool {
  (every choice in ruling.choices { choice is not none })
    and not is_dangerous(plant, ruling.states())
}

// Takes up an earlier ruling on a pair. One that no longer stands is opened again.
fn resume(plant: Plant, pair: Pair, earlier: [Ruling]) -> Ruling {
  require pair.fits(plant)
  claim is_sound(plant, result) and result.pair == pair

  ruling = earlier.first_where(it => it.pair == pair and it.choices.size == plant.valves.size)
    else return Ruling.fresh(pair)
  stands = match ruling.status {
    :open => true
    :settled => ruling.is_chosen() and danger.is_safe(plant, ruling.states())
    :left_out => not pair.has_both()
  }

  if stands { ruling } else { Ruling { ..ruling, status: :open } }
}

pub fn Review.new(plant: Plant, pairs: [Pair], earlier: [Ruling] = []) -> Review {
  require pairs.all(pair => pair.fits(plant))
  claim result.rulings.map(ruling => ruling.pair) == pairs

  Review { plant, rulings: pairs.map(pair => resume(plant, pair, earlier)) }
}

// A step that's changed has to be settled again.
pub fn Review.choose(edit self, row: Size, valve: Size, state: State) {
  require row < @rulings.size and valve < @plant.valves.size
  claim @rulings[row].choices[valve] == state
  claim every other, choice in old @rulings[row].choices {
    other == valve or @rulings[row].choices[other] == choice
  }

  claim every other, ruling in old @rulings { other == row or @rulings[other] == ruling }

  if @rulings[row].choices[valve] == state { return }
  @rulings[row].status = :open
  @rulings[row].choices[valve] = state
}

// Takes every valve from one side's step.
pub fn Review.follow(edit self, row: Size, side: Side) {
  require row < @rulings.size

  step = copy @rulings[row].pair.step(side) else return
  for valve, state in step.states { @choose(row, valve, state) }
}

pub fn Review.settle(edit self, row: Size) {
  require row < @rulings.size
  claim succeeds == can_settle(@plant, old @rulings[row])
  claim if fails { identical(self, old self) }
  claim if succeeds {
    @rulings[row] == Ruling { ..old @rulings[row], status: :settled }
  }

  if not @rulings[row].is_chosen() { fail Refusal.unchosen }
  if not danger.is_safe(@plant, @rulings[row].states()) { fail Refusal.dangerous }
  @rulings[row].status = :settled
}

// A step that both tables have can't be dropped by one click.
pub fn Review.leave_out(edit self, row: Size) {
  require row < @rulings.size

  if @rulings[row].pair.has_both() { fail Refusal.in_both_tables }
  @rulings[row].status = :left_out
}

pub fn Review.reopen(edit self, row: Size) {
  require row < @rulings.size

  @rulings[row].status = :open
}

pub fn Review.set_note(edit self, row: Size, note: Str) {
  require row < @rulings.size

  @rulings[row].note = note
}

// The open rows whose two steps are the same and safe, and that the engineer hasn't altered.
pub fn Review.routine_rows(self) -> List<Size> {
  var rows = List<Size>()
  for row, ruling in @rulings {
    is_untouched = ruling.status is :open and ruling.choices == Ruling.fresh(ruling.pair).choices
    if is_untouched and ruling.pair.disputed().is_empty() and ruling.pair.verdict(@plant) is :same {
      rows.push(row)
    }
  }

  rows
}

// The first open row after this one, going round to the start if it has to.
pub fn Review.next_open(self, after: Size) -> Size? {
  for offset in 1..=@rulings.size {
    row = (after + offset) % @rulings.size
    if @rulings[row].status is :open { return Size(row) }
  }

  none
}
