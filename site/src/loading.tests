import random { Rng }
import ./files/helpers as made_up { some_study, with_tags_swapped }
import ./files/study { Document }
import ./helpers { begun, joinable, joined, lineup_of, parted, review_of, rows_of }
import ./rules/ruling { Status }

fn load_of(work: Work, documents: Documents) -> Load { Load(work, review_of(work), documents) }

fn with_diagram(text: Str) -> Work {
  documents = Documents { ..study.sample, diagram: Document { name: "Revised", text } }
  load_of(begun(), documents).after
}

test "a diagram that's only renamed keeps every decision" {
  expect with_diagram(study.sample.diagram.text).rulings == begun().rulings
}

test "a changed diagram opens every step, but keeps the choices and the reasons" {
  rulings = with_diagram(study.sample.diagram.text.replace("drain,Divert", "filler,Divert")).rulings
  expect rulings == begun().rulings.map(ruling => PairRuling { ..ruling, status: :open })
}

// A choice is kept by its valve's position, so it would now be taken for the other valve's.
test "two valves that swap tags clear the decisions" {
  changed = with_diagram(with_tags_swapped())
  expect changed.rulings.is_empty() and changed.kept_apart.is_empty()
}

// The table, with one row given the name and the valves of one of the other's.
fn with_slip(edit rng: Rng, table: Document, other: Document) -> Document {
  var lines = table.text.lines().map(line => Text(line))
  (at, theirs) = (1 + rng.below(lines.size - 1), other.text.lines()[1..])
  lines[at] = "{lines[at].cut(',').0},{theirs[rng.below(theirs.size)].cut(',').1 else ""}"
  Document { ..table, text: lines.join("\n") }
}

fn is_in(pair: Pair, loaded: Study) -> Bool {
  (pair.written is none or loaded.written.any(step => step == pair.written))
    and (pair.programmed is none or loaded.programmed.any(step => step == pair.programmed))
}

// One of the files is revised, or put back as it was at first, so steps go and come back.
fn revised(edit rng: Rng, now: Documents, first: Documents) -> Documents {
  var lines = first.programmed.text.lines()
  if lines.size > 2 { _ = lines.remove(1 + rng.below(lines.size - 1)) }
  match rng.below(6) {
    0 => Documents {
      ..now,
      diagram: Document { name: "", text: now.diagram.text.replace("Vessel ", "Vessel X") },
    }
    1 => Documents { ..now, programmed: Document { name: "", text: lines.join("\n") } }
    2 => Documents { ..now, written: with_slip(edit rng, first.written, now.programmed) }
    3 => Documents { ..now, programmed: with_slip(edit rng, now.programmed, now.written) }
    else => Documents { ..first, diagram: now.diagram }
  }
}

// What she has decided on each row and why, whether or not it's showing.
type Decisions = List<(Pair, Status, Text)>

// A decision goes with its steps or its row, and a row that's new starts with none.
fn after_loading(decisions: Decisions, before: Work, after: Work) -> Decisions {
  (was, now, loaded) = (rows_of(before), rows_of(after), study.read(after.documents))
  is_redrawn = before.documents.diagram.text != after.documents.diagram.text
  decisions.filter_map(((row, status, reason)) => {
    (is_new, has_gone) = (now.has(row) and not was.has(row), was.has(row) and not now.has(row))
    if is_new or has_gone or not is_in(row, loaded) { return none }
    (row, if is_redrawn { Status.open } else { status }, reason)
  })
}

// One thing that she does. In `decide`, she has ruled on the row `at` of this review.
type Move = decide(review: Review, at: Size) | load(Documents) | unpair(Pair) | pair(Pair)

// It's none if she picks a step to pair, and there's nothing to pair it with.
fn some_move(edit rng: Rng, work: Work, first: Documents, reason: Str) -> Move? {
  rows = rows_of(work)
  at = Size(rng.below(rows.size))
  if rng.chance(0.3) {
    var review = review_of(work)
    review.set_reason(at, reason)
    review.follow(at, :written)

    // Either may be refused, which leaves just the reason.
    _ = (if rng.chance(0.5) { review.settle(at) } else { review.leave_out(at) }) catch _ {}
    return :decide(review, at)
  }

  if rng.chance(0.35) { return :load(revised(edit rng, work.documents, first)) }
  if rows[at].has_both() { return :unpair(rows[at]) }
  offers = joinable(rows, rows[at])
  if offers.is_empty() { none } else { :pair(offers[rng.below(offers.size)]) }
}

fn after_move(work: Work, move: Move) -> Work {
  match move {
    :decide(review, _) => work.with_rulings(review)
    :load(documents) => load_of(work, documents).after
    :unpair(pair) => parted(work, pair)
    :pair(pair) => joined(work, pair)
  }
}

// All that she has done, and not lost.
data Model { decisions: Decisions = [], by_hand: List<Pair> = [] }

fn Model.follow(edit self, move: Move, before: Work, after: Work) {
  match move {
    :decide(review, at) => {
      (row, ruling) = (rows_of(before)[at], review.rulings[at])
      @decisions.retain(it => it.0 != row)
      @decisions.push((row, ruling.status(), ruling.reason()))
    }
    :load(documents) => {
      @decisions = after_loading(@decisions, before, after)
      loaded = study.read(documents)
      @by_hand.retain(pair => is_in(pair, loaded))
    }
    :unpair(pair) => @by_hand.retain(it => it != pair)
    :pair(pair) => if not lineup_of(before).has_found(pair) { @by_hand.push(pair) }
  }
}

fn expect_as_modeled(work: Work, model: Model) {
  (review, rows) = (review_of(work), rows_of(work))
  expect model.by_hand.all(pair => rows.has(pair)) and work.by_hand == model.by_hand
  for at, row in rows {
    expect (row, review.rulings[at].status(), review.rulings[at].reason())
      == (model.decisions.first_where(it => it.0 == row) else (row, Status.open, Text("")))
  }
}

// `whole` has the pair, and `parted` has its halves instead. No other row differs.
fn expect_only_parted(pair: Pair, whole: [Pair], parted: [Pair]) {
  expect parted.size == whole.size + 1 and whole.filter(row => not parted.has(row)) == [pair]
  expect parted.all(row => whole.has(row) or pair.halves().has(row))
}

test "through any pairing, unpairing and loading, each row has just what she decided on it" {
  var rng = random.new(each(0..100))
  first = some_study(edit rng).0
  var work = Work { documents: first }, model = Model {}
  for turn in 0..40 {
    move = some_move(edit rng, work, first, "{turn}") else continue
    (next, earlier) = (after_move(work, move), copy model)
    model.follow(move, work, next)
    expect_as_modeled(next, model)
    match move {
      :decide(_, _) => {}

      // She's asked just when it costs something.
      :load(documents) => expect (load_of(work, documents).cost().steps > 0) == (model != earlier)
      :unpair(pair) => expect_only_parted(pair, rows_of(work), rows_of(next))
      :pair(pair) => expect_only_parted(pair, rows_of(next), rows_of(work))
    }

    work = next
  }
}
