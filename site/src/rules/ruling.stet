// What the engineer has decided on one row of the review.
import ./addition { Addition }
import ./pair { Pair, Side }
import ./plant { State, Step }

pub type Status = open | settled | left_out

// A ruling on a row of the tables. `choices` has the state that's proposed for each valve, or none
// until that's been chosen.
pub data PairRuling { pair: Pair, choices: List<State?>, status: Status = :open, reason: Text = "" }

// An added step is its own ruling. It has a state for every valve, and can't be left out.
pub type Ruling = on_pair(PairRuling) | added(Addition)

pub fn Ruling.is_added(self) -> Bool { self is :added(_) }

pub fn Ruling.addition(self) -> read Addition? {
  if self is :added(it) { it } else { none }
}

pub fn Ruling.pair_ruling(self) -> read PairRuling? {
  if self is :on_pair(it) { it } else { none }
}

pub fn Ruling.pair(self) -> read Pair? {
  if self is :on_pair(it) { it.pair } else { none }
}

pub fn Ruling.step(self, side: Side) -> read Step? { (try @pair()).step(side) }

pub fn Ruling.name(self) -> Text {
  match self {
    :on_pair(it) => it.pair.lead().name
    :added(it) => it.title()
  }
}

pub fn Ruling.status(self) -> Status {
  match self {
    :on_pair(it) => it.status
    :added(it) => if it.is_settled { :settled } else { :open }
  }
}

pub fn Ruling.reason(self) -> Str {
  match self {
    :on_pair(it) => it.reason
    :added(it) => it.reason
  }
}

pub fn Ruling.choices(self) -> List<State?> {
  match self {
    :on_pair(it) => it.choices
    :added(it) => it.states.map(state => some(state))
  }
}

pub fn Ruling.choice(self, valve: Size) -> State? {
  match self {
    :on_pair(it) => it.choices[valve]
    :added(it) => it.states[valve]
  }
}

pub fn Ruling.is_chosen(self) -> Bool {
  self is not :on_pair(it) or it.choices.all(choice => choice is not none)
}

// The proposed states, with a valve taken to be closed until it's chosen.
pub fn Ruling.states(self) -> List<State> {
  claim result.size == @choices().size
  claim every valve, choice in @choices() {
    if choice is some(state) { result[valve] == state }
  }

  match self {
    :on_pair(it) => it.choices.map(choice => choice else State.closed)
    :added(it) => it.states
  }
}

// The state that a valve starts in, unless the two steps disagree about it.
pub fn Ruling.agreed(self, valve: Size) -> State? {
  if @pair() is some(pair) { pair.agreed(valve) } else { State.closed }
}

// Whether a valve is proposed in a state that neither table gives it.
pub fn Ruling.overrules(self, valve: Size) -> Bool {
  not @is_added() and @agreed(valve) is some(state) and @choice(valve) != state
}

// It's in just one of the tables.
pub fn Ruling.can_be_left_out(self) -> Bool { @pair() is some(pair) and not pair.has_both() }

// They're the same, except that an added step may follow another row.
pub fn Ruling.is_like(self, other: Ruling) -> Bool {
  (:added(a), :added(b)) = (self, other) else return self == other
  (a.tie, a.name, a.states, a.is_settled, a.reason)
    == (b.tie, b.name, b.states, b.is_settled, b.reason)
}

pub fn Ruling.set_settled(edit self, is_settled: Bool) {
  match edit self {
    :on_pair(it) => it.status = if is_settled { :settled } else { :open }
    :added(it) => it.is_settled = is_settled
  }
}

pub fn Ruling.set_choice(edit self, valve: Size, state: State) {
  match edit self {
    :on_pair(it) => it.choices[valve] = state
    :added(it) => it.states[valve] = state
  }
}

pub fn Ruling.set_reason(edit self, reason: Str) {
  match edit self {
    :on_pair(it) => it.reason = reason
    :added(it) => it.reason = reason
  }
}

// The rest of this file is what the claims on Review say a changed ruling is.

pub spec fn Ruling.with_status(self, status: Status) -> Ruling {
  match self {
    :on_pair(it) => :on_pair(PairRuling { ..it, status })
    :added(it) => :added(Addition { ..it, is_settled: status is :settled })
  }
}

pub spec fn Ruling.with_reason(self, reason: Str) -> Ruling {
  match self {
    :on_pair(it) => :on_pair(PairRuling { ..it, reason })
    :added(it) => :added(Addition { ..it, reason })
  }
}

// A step that's changed has to be settled again.
pub spec fn Ruling.with_choices_of(self, other: Ruling) -> Ruling {
  if other.choices() == @choices() { return self }
  match self {
    :on_pair(it) => :on_pair(PairRuling { ..it, choices: other.choices(), status: :open })
    :added(it) => :added(Addition { ..it, states: other.states(), is_settled: false })
  }
}
