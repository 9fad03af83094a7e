import random { Rng }
import ./files/helpers { shut_down, some_study, with_tags_swapped }
import ./files/study { Document }
import ./rules/pairing
import ./rules/plant { State }
import ./rules/proposal
import ./rules/review { Review, Status }
import ./rules/warning { Concerns }

// The sample, with its matching steps settled and a reason given for one.
fn begun() -> Work {
  loaded = study.read(study.sample)
  pairs = pairing.pair_steps(loaded.plant, loaded.written, loaded.programmed)
  var review = Review(loaded.plant, pairs)
  review.settle_routine_rows(Concerns { mentions: loaded.mentions })
  review.set_note(1, "As it should be")
  Work { documents: study.sample, kept_apart: [pairs[0]], rulings: review.rulings }
}

fn with_diagram(text: Str) -> Work {
  documents = Documents { ..study.sample, diagram: Document { name: "Revised", text } }
  begun().with_documents(documents, rows_of(begun()))
}

test "a diagram that's only renamed keeps every decision" {
  expect with_diagram(study.sample.diagram.text).rulings == begun().rulings
}

test "a changed diagram opens every step, but keeps the choices and the reasons" {
  rulings = with_diagram(study.sample.diagram.text.replace("drain,Divert", "filler,Divert")).rulings
  expect rulings == begun().rulings.map(ruling => Ruling { ..ruling, status: :open })
}

// A choice is kept by its valve's position, so it would now be taken for the other valve's.
test "two valves that swap tags clear the decisions" {
  changed = with_diagram(with_tags_swapped())
  expect changed.rulings.is_empty() and changed.kept_apart.is_empty()
}

test "saved work reads back" { expect json.decode<Work>(json.encode(begun())) == begun() }

test "whichever valve is wrong in a copy of the sample, pairing by hand leaves just that to change" {
  loaded = study.read(study.sample)
  var slips_unpaired = 0
  for at, step in loaded.written {
    for valve, state in step.states {
      var programmed = copy loaded.written
      programmed[at].states[valve] = state.opposite()
      pair = Pair { written: step, programmed: programmed[at] }
      found = pairing.pair_steps(loaded.plant, loaded.written, programmed)
      if found.has(pair) { continue }

      slips_unpaired += 1
      var review = Review(loaded.plant, regrouping.regroup(found, [], [pair]))
      expect review.rulings.size == 10 and review.rulings[at].pair?.disputed() == [valve]
      review.follow(at, :written)

      // The sample's step 9 is dangerous as written.
      if step.number == "9" { continue }
      review.settle(at)
      expect proposal.changes(review, :programmed)
        == [:set_valves(programmed[at], [(valve, state)])]
    }
  }

  expect slips_unpaired == 16
}

fn found_in(work: Work) -> List<Pair> {
  loaded = study.read(work.documents)
  pairing.pair_steps(loaded.plant, loaded.written, loaded.programmed, around: work.pairs_around)
}

fn review_of(work: Work) -> Review {
  pairs = regrouping.regroup(found_in(work), work.kept_apart, work.by_hand)
  Review(study.read(work.documents).plant, pairs, earlier: work.rulings)
}

// The table, with one row given the name and the valves of one of the other's.
fn with_slip(edit rng: Rng, table: Document, other: Document) -> Document {
  var lines = table.text.lines().map(line => Text(line))
  (at, theirs) = (1 + rng.below(lines.size - 1), other.text.lines()[1..])
  lines[at] = "{lines[at].cut(',').0},{theirs[rng.below(theirs.size)].cut(',').1 else ""}"
  Document { ..table, text: lines.join("\n") }
}

fn is_in(pair: Pair, loaded: Study) -> Bool {
  (pair.written is none or loaded.written.any(step => step == pair.written))
    and (pair.programmed is none or loaded.programmed.any(step => step == pair.programmed))
}

fn rows_of(work: Work) -> List<Pair> { review_of(work).rulings.filter_map(ruling => ruling.pair) }

// One of the files is revised, or put back as it was at first, so steps go and come back.
fn revised(edit rng: Rng, now: Documents, first: Documents) -> Documents {
  var lines = first.programmed.text.lines()
  if lines.size > 2 { _ = lines.remove(1 + rng.below(lines.size - 1)) }
  match rng.below(6) {
    0 => Documents {
      ..now,
      diagram: Document { name: "", text: now.diagram.text.replace("Vessel ", "Vessel X") },
    }
    1 => Documents { ..now, programmed: Document { name: "", text: lines.join("\n") } }
    2 => Documents { ..now, written: with_slip(edit rng, first.written, now.programmed) }
    3 => Documents { ..now, programmed: with_slip(edit rng, now.programmed, now.written) }
    else => Documents { ..first, diagram: now.diagram }
  }
}

// What she has decided on each row and why, whether or not it's showing.
type Decisions = List<(Pair, Status, Text)>

// A decision goes with its steps or its row, and a row that's new starts with none.
fn after_loading(decisions: Decisions, before: Work, after: Work) -> Decisions {
  (was, now, loaded) = (rows_of(before), rows_of(after), study.read(after.documents))
  is_redrawn = before.documents.diagram.text != after.documents.diagram.text
  decisions.filter_map(((row, status, reason)) => {
    (is_new, has_gone) = (now.has(row) and not was.has(row), was.has(row) and not now.has(row))
    if is_new or has_gone or not is_in(row, loaded) { return none }
    (row, if is_redrawn { Status.open } else { status }, reason)
  })
}

test "through any pairing, unpairing and loading, each row has just what she decided on it" {
  var rng = random.new(each(0..100))
  first = some_study(edit rng).0
  var work = Work { documents: first }
  var decisions = Decisions(), mine = List<Pair>()
  for turn in 0..40 {
    var review = review_of(work)
    rows = rows_of(work)
    expect mine.all(pair => rows.has(pair)) and work.by_hand == mine
    for at, row in rows {
      expect (row, review.rulings[at].status, review.rulings[at].note)
        == (decisions.first_where(it => it.0 == row) else (row, Status.open, Text("")))
    }

    at = Size(rng.below(rows.size))
    offers = regrouping.offers(rows, rows[at]).filter(pair => regrouping.can_join(rows, pair))
    if rng.chance(0.3) {
      review.set_note(at, "{turn}")
      review.follow(at, :written)

      // Either may be refused, which leaves just the reason.
      _ = (if rng.chance(0.5) { review.settle(at) } else { review.leave_out(at) }) catch _ {}
      decisions.retain(it => it.0 != rows[at])
      decisions.push((rows[at], review.rulings[at].status, "{turn}"))
      work = work.with_rulings(review.rulings)
    } else if rng.chance(0.35) {
      documents = revised(edit rng, work.documents, first)
      next = work.with_documents(documents, rows)
      left = after_loading(decisions, work, next)
      still_mine = mine.filter(pair => is_in(pair, study.read(documents)))

      // She's asked just when it costs something.
      is_asked = work.cost_of_loading(documents, rows).steps > 0
      expect is_asked == (left != decisions or still_mine != mine)
      (work, decisions, mine) = (next, left, still_mine)
    } else if rows[at].has_both() {
      work = work.without_pair(rows[at], found_in(work))
      mine.retain(pair => pair != rows[at])
      after = rows_of(work)
      expect after.size == rows.size + 1
      expect after.all(row => rows.has(row) or rows[at].halves().has(row))
    } else if not offers.is_empty() {
      pair = offers[rng.below(offers.size)]
      if not found_in(work).has(pair) { mine.push(pair) }
      work = work.with_pair(pair, found_in(work))
      after = rows_of(work)
      expect after.size == rows.size - 1 and after.filter(row => not rows.has(row)) == [pair]
    }
  }
}

fn whole_review(work: Work) -> Review { review_of(work).with_additions(work.additions) }

// Everything that goes into the proposal, in order.
fn proposed_in(work: Work) -> List<(Pair?, Text, Status, List<State?>)> {
  whole_review(work).rulings.map(it => (it.pair, it.own_name, it.status, it.choices))
}

// These save the rows first, as the page does, and then it's reloaded.
fn joined(work: Work, pair: Pair) -> Work {
  saved = work.with_rulings(whole_review(work).rulings)
  json.decode<Work>(json.encode(saved.with_pair(pair, found_in(work))))
}

fn parted(work: Work, pair: Pair) -> Work {
  saved = work.with_rulings(whole_review(work).rulings)
  json.decode<Work>(json.encode(saved.without_pair(pair, found_in(work))))
}

// An added step as she sees it: the row that it follows, and every step that comes before it.
data Seen { row: Pair, is_settled: Bool, steps_ahead: List<Text>, added_ahead: List<Text> }

fn seen_in(work: Work) -> Map<Text, Seen> {
  var found = Map<Text, Seen>(), rows = List<Pair>()
  for ruling in whole_review(work).rulings {
    if ruling.pair is some(pair) {
      rows.push(pair)
      continue
    }

    found[ruling.own_name] = Seen {
      row: rows[rows.size - 1],
      is_settled: ruling.status is :settled,
      steps_ahead: rows.flat_map(row => row.halves()).map(half => half.lead().number).sorted(),
      added_ahead: found.keys(),
    }
  }

  found
}

test "an added step stays with its step, or is open if unpairing takes it somewhere new" {
  var rng = random.new(each(0..300))
  var work = Work { documents: some_study(edit rng).0 }

  // For each added step, the row that it was added after, and the places it has been settled in.
  var origins = Map<Text, Pair>(), accepted = Map<Text, List<List<Text>>>()
  for turn in 0..40 {
    var review = whole_review(work)
    (rows, before) = (rows_of(work), seen_in(work))
    for name, seen in before {
      if not origins[name].has_both() { expect seen.row.shares_a_step(origins[name]) }
      if seen.is_settled { accepted[name].push(seen.steps_ahead) } else { accepted[name].clear() }
    }

    at = Size(rng.below(review.rulings.size))
    ruling = copy review.rulings[at]
    if rng.chance(0.15) {
      review.add_after(at)
      review.rename(Size(at + 1), "{turn}")
      for valve, state in shut_down(review.plant) { review.choose(Size(at + 1), valve, state) }
      review.settle(Size(at + 1))
      origins["{turn}"] = ruling.pair else {
        origin = origins[ruling.own_name]
        if origin.has_both() { before[ruling.own_name].row } else { origin }
      }

      accepted["{turn}"] = []
      work = work.with_rulings(review.rulings)
      continue
    }

    row = ruling.pair else {
      if ruling.status is :open { review.settle(at) } else { review.reopen(at) }
      work = work.with_rulings(review.rulings)
      continue
    }

    if not row.has_both() {
      for pair in regrouping.offers(rows, row).filter(it => regrouping.can_join(rows, it)) {
        paired = joined(work, pair)
        expect proposed_in(parted(paired, pair)) == proposed_in(work)
        if rng.chance(0.5) {
          work = paired
          break
        }
      }

      continue
    }

    work = parted(work, row)
    for name, now in seen_in(work) {
      was = before[name]
      has_passed =
        now.steps_ahead != was.steps_ahead or now.added_ahead.any(it => not was.added_ahead.has(it))
      if was.row != row or not origins[name].has_both() or not has_passed {
        expect now.is_settled == was.is_settled
      } else if now.is_settled {
        expect was.is_settled and accepted[name].has(now.steps_ahead)
      }
    }
  }
}
