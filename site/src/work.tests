import random { Rng }
import ./files/helpers as made_up { shut_down, some_study }
import ./files/study
import ./helpers { begun, joinable, joined, parted, reloaded, review_of, rows_of }
import ./rules/pairing
import ./rules/plant { State }
import ./rules/proposal
import ./rules/regrouping
import ./rules/ruling { Status }

test "saved work reads back" { expect reloaded(begun()) == begun() }

test "whichever valve is wrong in a copy of the sample, pairing by hand leaves just that to change" {
  loaded = study.read(study.sample)
  var slips_unpaired = 0
  for at, step in loaded.written {
    for valve, state in step.states {
      var programmed = copy loaded.written
      programmed[at].states[valve] = state.opposite()
      pair = Pair { written: step, programmed: programmed[at] }
      found = pairing.pair_steps(loaded.plant, loaded.written, programmed)
      if found.has(pair) { continue }

      slips_unpaired += 1
      var review = Review(loaded.plant, regrouping.regroup(found, [], [pair]))
      expect review.rulings.size == 10 and review.rulings[at].pair()?.disputed() == [valve]
      review.follow(at, :written)

      // The sample's step 9 is dangerous as written.
      if step.number == "9" { continue }
      review.settle(at)
      expect proposal.changes(review, :programmed)
        == [:set_valves(programmed[at], [(valve, state)])]
    }
  }

  expect slips_unpaired == 16
}

// Everything that goes into the proposal, in order.
fn proposed_in(work: Work) -> List<(Pair?, Text, Status, List<State?>)> {
  review_of(work).rulings.map(it => (it.pair(), it.name(), it.status(), it.choices()))
}

// An added step as she sees it: the row that it follows, and every step that comes before it.
data Seen { row: Pair, is_settled: Bool, steps_ahead: List<Text>, added_ahead: List<Text> }

fn seen_in(work: Work) -> Map<Text, Seen> {
  var found = Map<Text, Seen>(), rows = List<Pair>()
  for ruling in review_of(work).rulings {
    if ruling.pair() is some(pair) {
      rows.push(pair)
      continue
    }

    found[ruling.name()] = Seen {
      row: rows[rows.size - 1],
      is_settled: ruling.status() is :settled,
      steps_ahead: rows.flat_map(row => row.halves()).map(half => half.lead().number).sorted(),
      added_ahead: found.keys(),
    }
  }

  found
}

// One thing that she does among added steps. To `toggle` one is to settle it or reopen it. She
// looks at each pair that's `tried`, and may then make the last.
type Turn =
  | add(after: Size, name: Text)
  | toggle(at: Size)
  | pair(tried: List<Pair>, made: Pair?)
  | unpair(Pair)

fn some_turn(edit rng: Rng, work: Work, name: Str) -> Turn {
  rulings = review_of(work).rulings
  at = Size(rng.below(rulings.size))
  if rng.chance(0.15) { return :add(at, name) }
  row = rulings[at].pair() else return :toggle(at)
  if row.has_both() { return :unpair(row) }
  offers = joinable(rows_of(work), row)
  for i, pair in offers {
    if rng.chance(0.5) { return :pair(offers[..=i], pair) }
  }

  :pair(offers, none)
}

fn after_turn(work: Work, turn: Turn) -> Work {
  var review = review_of(work)
  match turn {
    :add(after, name) => {
      at = Size(after + 1)
      review.add_after(after)
      review.rename(at, name)
      for valve, state in shut_down(review.plant) { review.choose(at, valve, state) }
      review.settle(at)
    }
    :toggle(at) => if review.rulings[at].status() is :open {
      review.settle(at)
    } else {
      review.reopen(at)
    }
    :pair(_, made) => return joined(work, made else return work)
    :unpair(pair) => return parted(work, pair)
  }

  work.with_rulings(review)
}

// For each added step, the row that it was added after, and the places it has been settled in.
data History { origins: Map<Text, Pair> = Map(), accepted: Map<Text, List<List<Text>>> = Map() }

fn History.follow(edit self, turn: Turn, before: Work, after: Work) {
  if turn is :add(row, name) {
    above = copy review_of(before).rulings[row]
    @origins[name] = above.pair() else {
      origin = @origins[above.name()]
      if origin.has_both() { seen_in(before)[above.name()].row } else { origin }
    }
  }

  for name, seen in seen_in(after) {
    edit places = @accepted.get_or_insert(name, [])
    if seen.is_settled { places.push(seen.steps_ahead) } else { places.clear() }
  }
}

fn expect_with_their_steps(work: Work, history: History) {
  for name, seen in seen_in(work) {
    origin = history.origins[name]
    if not origin.has_both() { expect seen.row.shares_a_step(origin) }
  }
}

// Unpairing `row` opens only a step that it takes past another, and leaves that settled only in a
// place where she has settled it.
fn expect_opened_if_moved(row: Pair, before: Work, after: Work, history: History) {
  earlier = seen_in(before)
  for name, now in seen_in(after) {
    was = earlier[name]
    has_passed =
      now.steps_ahead != was.steps_ahead or now.added_ahead.any(it => not was.added_ahead.has(it))
    if was.row != row or not history.origins[name].has_both() or not has_passed {
      expect now.is_settled == was.is_settled
    } else if now.is_settled {
      expect was.is_settled and history.accepted[name].has(now.steps_ahead)
    }
  }
}

test "an added step stays with its step, or is open if unpairing takes it somewhere new" {
  var rng = random.new(each(0..300))
  var work = Work { documents: some_study(edit rng).0 }, history = History {}
  for number in 0..40 {
    turn = some_turn(edit rng, work, "{number}")
    next = after_turn(work, turn)
    match turn {
      :pair(tried, _) => for pair in tried {
        expect proposed_in(parted(joined(work, pair), pair)) == proposed_in(work)
      }
      :unpair(row) => expect_opened_if_moved(row, work, next, history)
      else => {}
    }

    history.follow(turn, work, next)
    expect_with_their_steps(next, history)
    work = next
  }
}
