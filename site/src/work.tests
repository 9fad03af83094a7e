import random { Rng }
import ./files/helpers { shut_down, some_study, with_tags_swapped }
import ./files/study { Document }
import ./rules/pairing
import ./rules/plant { State }
import ./rules/proposal
import ./rules/review { Review }
import ./rules/ruling { Status }
import ./rules/warning { Concerns }

// The sample, with its matching steps settled and a reason given for one.
fn begun() -> Work {
  loaded = study.read(study.sample)
  pairs = pairing.pair_steps(loaded.plant, loaded.written, loaded.programmed)
  var review = Review(loaded.plant, pairs)
  review.settle_routine_rows(Concerns { mentions: loaded.mentions })
  review.set_reason(1, "As it should be")
  Work { documents: study.sample, kept_apart: [pairs[0]], rulings: review.pair_rulings() }
}

fn with_diagram(text: Str) -> Work {
  documents = Documents { ..study.sample, diagram: Document { name: "Revised", text } }
  begun().with_documents(documents, rows_of(begun()))
}

test "a diagram that's only renamed keeps every decision" {
  expect with_diagram(study.sample.diagram.text).rulings == begun().rulings
}

test "a changed diagram opens every step, but keeps the choices and the reasons" {
  rulings = with_diagram(study.sample.diagram.text.replace("drain,Divert", "filler,Divert")).rulings
  expect rulings == begun().rulings.map(ruling => PairRuling { ..ruling, status: :open })
}

// A choice is kept by its valve's position, so it would now be taken for the other valve's.
test "two valves that swap tags clear the decisions" {
  changed = with_diagram(with_tags_swapped())
  expect changed.rulings.is_empty() and changed.kept_apart.is_empty()
}

test "saved work reads back" { expect reloaded(begun()) == begun() }

test "whichever valve is wrong in a copy of the sample, pairing by hand leaves just that to change" {
  loaded = study.read(study.sample)
  var slips_unpaired = 0
  for at, step in loaded.written {
    for valve, state in step.states {
      var programmed = copy loaded.written
      programmed[at].states[valve] = state.opposite()
      pair = Pair { written: step, programmed: programmed[at] }
      found = pairing.pair_steps(loaded.plant, loaded.written, programmed)
      if found.has(pair) { continue }

      slips_unpaired += 1
      var review = Review(loaded.plant, regrouping.regroup(found, [], [pair]))
      expect review.rulings.size == 10 and review.rulings[at].pair()?.disputed() == [valve]
      review.follow(at, :written)

      // The sample's step 9 is dangerous as written.
      if step.number == "9" { continue }
      review.settle(at)
      expect proposal.changes(review, :programmed)
        == [:set_valves(programmed[at], [(valve, state)])]
    }
  }

  expect slips_unpaired == 16
}

fn lineup_of(work: Work) -> Lineup {
  Lineup(study.read(work.documents), around: work.pairs_around)
}

fn review_of(work: Work) -> Review {
  pairs = lineup_of(work).rows(work.kept_apart, work.by_hand)
  Review(study.read(work.documents).plant, pairs, earlier: work.rulings)
    .with_additions(work.additions)
}

fn reloaded(work: Work) -> Work { json.decode<Work>(json.encode(work)) }

fn joined(work: Work, pair: Pair) -> Work {
  reloaded(work.with_pair(review_of(work), pair, lineup_of(work)))
}

fn parted(work: Work, pair: Pair) -> Work {
  reloaded(work.without_pair(review_of(work), pair, lineup_of(work)))
}

// The table, with one row given the name and the valves of one of the other's.
fn with_slip(edit rng: Rng, table: Document, other: Document) -> Document {
  var lines = table.text.lines().map(line => Text(line))
  (at, theirs) = (1 + rng.below(lines.size - 1), other.text.lines()[1..])
  lines[at] = "{lines[at].cut(',').0},{theirs[rng.below(theirs.size)].cut(',').1 else ""}"
  Document { ..table, text: lines.join("\n") }
}

fn is_in(pair: Pair, loaded: Study) -> Bool {
  (pair.written is none or loaded.written.any(step => step == pair.written))
    and (pair.programmed is none or loaded.programmed.any(step => step == pair.programmed))
}

fn rows_of(work: Work) -> List<Pair> { review_of(work).pairs() }

// One of the files is revised, or put back as it was at first, so steps go and come back.
fn revised(edit rng: Rng, now: Documents, first: Documents) -> Documents {
  var lines = first.programmed.text.lines()
  if lines.size > 2 { _ = lines.remove(1 + rng.below(lines.size - 1)) }
  match rng.below(6) {
    0 => Documents {
      ..now,
      diagram: Document { name: "", text: now.diagram.text.replace("Vessel ", "Vessel X") },
    }
    1 => Documents { ..now, programmed: Document { name: "", text: lines.join("\n") } }
    2 => Documents { ..now, written: with_slip(edit rng, first.written, now.programmed) }
    3 => Documents { ..now, programmed: with_slip(edit rng, now.programmed, now.written) }
    else => Documents { ..first, diagram: now.diagram }
  }
}

// What she has decided on each row and why, whether or not it's showing.
type Decisions = List<(Pair, Status, Text)>

// A decision goes with its steps or its row, and a row that's new starts with none.
fn after_loading(decisions: Decisions, before: Work, after: Work) -> Decisions {
  (was, now, loaded) = (rows_of(before), rows_of(after), study.read(after.documents))
  is_redrawn = before.documents.diagram.text != after.documents.diagram.text
  decisions.filter_map(((row, status, reason)) => {
    (is_new, has_gone) = (now.has(row) and not was.has(row), was.has(row) and not now.has(row))
    if is_new or has_gone or not is_in(row, loaded) { return none }
    (row, if is_redrawn { Status.open } else { status }, reason)
  })
}

// One thing that she does. In `decide`, she has ruled on the row `at` of this review.
type Move = decide(review: Review, at: Size) | load(Documents) | unpair(Pair) | pair(Pair)

fn joinable(rows: [Pair], alone: Pair) -> List<Pair> {
  regrouping.offers(rows, alone).filter(pair => regrouping.can_join(rows, pair))
}

// It's none if she picks a step to pair, and there's nothing to pair it with.
fn some_move(edit rng: Rng, work: Work, first: Documents, reason: Str) -> Move? {
  rows = rows_of(work)
  at = Size(rng.below(rows.size))
  if rng.chance(0.3) {
    var review = review_of(work)
    review.set_reason(at, reason)
    review.follow(at, :written)

    // Either may be refused, which leaves just the reason.
    _ = (if rng.chance(0.5) { review.settle(at) } else { review.leave_out(at) }) catch _ {}
    return :decide(review, at)
  }

  if rng.chance(0.35) { return :load(revised(edit rng, work.documents, first)) }
  if rows[at].has_both() { return :unpair(rows[at]) }
  offers = joinable(rows, rows[at])
  if offers.is_empty() { none } else { :pair(offers[rng.below(offers.size)]) }
}

fn after_move(work: Work, move: Move) -> Work {
  match move {
    :decide(review, _) => work.with_rulings(review)
    :load(documents) => work.with_documents(documents, rows_of(work))
    :unpair(pair) => parted(work, pair)
    :pair(pair) => joined(work, pair)
  }
}

// All that she has done, and not lost.
data Model { decisions: Decisions = [], by_hand: List<Pair> = [] }

fn Model.follow(edit self, move: Move, before: Work, after: Work) {
  match move {
    :decide(review, at) => {
      (row, ruling) = (rows_of(before)[at], review.rulings[at])
      @decisions.retain(it => it.0 != row)
      @decisions.push((row, ruling.status(), ruling.reason()))
    }
    :load(documents) => {
      @decisions = after_loading(@decisions, before, after)
      loaded = study.read(documents)
      @by_hand.retain(pair => is_in(pair, loaded))
    }
    :unpair(pair) => @by_hand.retain(it => it != pair)
    :pair(pair) => if not lineup_of(before).has_found(pair) { @by_hand.push(pair) }
  }
}

fn expect_as_modeled(work: Work, model: Model) {
  (review, rows) = (review_of(work), rows_of(work))
  expect model.by_hand.all(pair => rows.has(pair)) and work.by_hand == model.by_hand
  for at, row in rows {
    expect (row, review.rulings[at].status(), review.rulings[at].reason())
      == (model.decisions.first_where(it => it.0 == row) else (row, Status.open, Text("")))
  }
}

// `whole` has the pair, and `parted` has its halves instead. No other row differs.
fn expect_only_parted(pair: Pair, whole: [Pair], parted: [Pair]) {
  expect parted.size == whole.size + 1 and whole.filter(row => not parted.has(row)) == [pair]
  expect parted.all(row => whole.has(row) or pair.halves().has(row))
}

test "through any pairing, unpairing and loading, each row has just what she decided on it" {
  var rng = random.new(each(0..100))
  first = some_study(edit rng).0
  var work = Work { documents: first }, model = Model {}
  for turn in 0..40 {
    move = some_move(edit rng, work, first, "{turn}") else continue
    (next, earlier) = (after_move(work, move), copy model)
    model.follow(move, work, next)
    expect_as_modeled(next, model)
    match move {
      :decide(_, _) => {}

      // She's asked just when it costs something.
      :load(documents) =>
        expect (work.cost_of_loading(documents, rows_of(work)).steps > 0) == (model != earlier)
      :unpair(pair) => expect_only_parted(pair, rows_of(work), rows_of(next))
      :pair(pair) => expect_only_parted(pair, rows_of(next), rows_of(work))
    }

    work = next
  }
}

// Everything that goes into the proposal, in order.
fn proposed_in(work: Work) -> List<(Pair?, Text, Status, List<State?>)> {
  review_of(work).rulings.map(it => (it.pair(), it.name(), it.status(), it.choices()))
}

// An added step as she sees it: the row that it follows, and every step that comes before it.
data Seen { row: Pair, is_settled: Bool, steps_ahead: List<Text>, added_ahead: List<Text> }

fn seen_in(work: Work) -> Map<Text, Seen> {
  var found = Map<Text, Seen>(), rows = List<Pair>()
  for ruling in review_of(work).rulings {
    if ruling.pair() is some(pair) {
      rows.push(pair)
      continue
    }

    found[ruling.name()] = Seen {
      row: rows[rows.size - 1],
      is_settled: ruling.status() is :settled,
      steps_ahead: rows.flat_map(row => row.halves()).map(half => half.lead().number).sorted(),
      added_ahead: found.keys(),
    }
  }

  found
}

// One thing that she does among added steps. To `toggle` one is to settle it or reopen it. She
// looks at each pair that's `tried`, and may then make the last.
type Turn =
  | add(after: Size, name: Text)
  | toggle(at: Size)
  | pair(tried: List<Pair>, made: Pair?)
  | unpair(Pair)

fn some_turn(edit rng: Rng, work: Work, name: Str) -> Turn {
  rulings = review_of(work).rulings
  at = Size(rng.below(rulings.size))
  if rng.chance(0.15) { return :add(at, name) }
  row = rulings[at].pair() else return :toggle(at)
  if row.has_both() { return :unpair(row) }
  offers = joinable(rows_of(work), row)
  for i, pair in offers {
    if rng.chance(0.5) { return :pair(offers[..=i], pair) }
  }

  :pair(offers, none)
}

fn after_turn(work: Work, turn: Turn) -> Work {
  var review = review_of(work)
  match turn {
    :add(after, name) => {
      at = Size(after + 1)
      review.add_after(after)
      review.rename(at, name)
      for valve, state in shut_down(review.plant) { review.choose(at, valve, state) }
      review.settle(at)
    }
    :toggle(at) => if review.rulings[at].status() is :open {
      review.settle(at)
    } else {
      review.reopen(at)
    }
    :pair(_, made) => return joined(work, made else return work)
    :unpair(pair) => return parted(work, pair)
  }

  work.with_rulings(review)
}

// For each added step, the row that it was added after, and the places it has been settled in.
data History { origins: Map<Text, Pair> = Map(), accepted: Map<Text, List<List<Text>>> = Map() }

fn History.follow(edit self, turn: Turn, before: Work, after: Work) {
  if turn is :add(row, name) {
    above = copy review_of(before).rulings[row]
    @origins[name] = above.pair() else {
      origin = @origins[above.name()]
      if origin.has_both() { seen_in(before)[above.name()].row } else { origin }
    }
  }

  for name, seen in seen_in(after) {
    edit places = @accepted.get_or_insert(name, [])
    if seen.is_settled { places.push(seen.steps_ahead) } else { places.clear() }
  }
}

fn expect_with_their_steps(work: Work, history: History) {
  for name, seen in seen_in(work) {
    origin = history.origins[name]
    if not origin.has_both() { expect seen.row.shares_a_step(origin) }
  }
}

// Unpairing `row` opens only a step that it takes past another, and leaves that settled only in a
// place where she has settled it.
fn expect_opened_if_moved(row: Pair, before: Work, after: Work, history: History) {
  earlier = seen_in(before)
  for name, now in seen_in(after) {
    was = earlier[name]
    has_passed =
      now.steps_ahead != was.steps_ahead or now.added_ahead.any(it => not was.added_ahead.has(it))
    if was.row != row or not history.origins[name].has_both() or not has_passed {
      expect now.is_settled == was.is_settled
    } else if now.is_settled {
      expect was.is_settled and history.accepted[name].has(now.steps_ahead)
    }
  }
}

test "an added step stays with its step, or is open if unpairing takes it somewhere new" {
  var rng = random.new(each(0..300))
  var work = Work { documents: some_study(edit rng).0 }, history = History {}
  for number in 0..40 {
    turn = some_turn(edit rng, work, "{number}")
    next = after_turn(work, turn)
    match turn {
      :pair(tried, _) => for pair in tried {
        expect proposed_in(parted(joined(work, pair), pair)) == proposed_in(work)
      }
      :unpair(row) => expect_opened_if_moved(row, work, next, history)
      else => {}
    }

    history.follow(turn, work, next)
    expect_with_their_steps(next, history)
    work = next
  }
}
