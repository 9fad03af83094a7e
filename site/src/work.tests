import random { Rng }
import ./files/helpers { some_study }
import ./files/study { Document }
import ./rules/pairing
import ./rules/proposal
import ./rules/review { Review }
import ./rules/warning { Concerns }

// The sample, with its matching steps settled and a reason given for one.
fn begun() -> Work {
  loaded = study.read(study.sample)
  pairs = pairing.pair_steps(loaded.plant, loaded.written, loaded.programmed)
  var review = Review(loaded.plant, pairs)
  review.settle_routine_rows(Concerns { mentions: loaded.mentions })
  review.set_note(1, "As it should be")
  Work { documents: study.sample, kept_apart: [pairs[0]], rulings: review.rulings }
}

fn with_diagram(text: Str) -> Work {
  begun().with_documents(Documents { ..study.sample, diagram: Document { name: "Revised", text } })
}

test "a diagram that's only renamed keeps every decision" {
  expect with_diagram(study.sample.diagram.text).rulings == begun().rulings
}

test "a changed diagram opens every step, but keeps the choices and the reasons" {
  rulings = with_diagram(study.sample.diagram.text.replace("drain,Divert", "filler,Divert")).rulings
  expect rulings == begun().rulings.map(ruling => Ruling { ..ruling, status: :open })
}

// A choice is kept by its valve's position, so it would now be taken for the other valve's.
test "two valves that swap tags clear the decisions" {
  swapped = study.sample.diagram.text
    .replace("valve,V6,11:1", "valve,V7,11:1")
    .replace("valve,V7,19:1", "valve,V6,19:1")
  changed = with_diagram(swapped)
  expect changed.rulings.is_empty() and changed.kept_apart.is_empty()
}

test "saved work reads back" { expect json.decode<Work>(json.encode(begun())) == begun() }

test "whichever valve is wrong in a copy of the sample, pairing by hand leaves just that to change" {
  loaded = study.read(study.sample)
  var slips_unpaired = 0
  for at, step in loaded.written {
    for valve, state in step.states {
      var programmed = copy loaded.written
      programmed[at].states[valve] = state.opposite()
      pair = Pair { written: step, programmed: programmed[at] }
      found = pairing.pair_steps(loaded.plant, loaded.written, programmed)
      if found.has(pair) { continue }

      slips_unpaired += 1
      var review = Review(loaded.plant, regrouping.regroup(found, [], [pair]))
      expect review.rulings.size == 10 and review.rulings[at].pair?.disputed() == [valve]
      review.follow(at, :written)

      // The sample's step 9 is dangerous as written.
      if step.number == "9" { continue }
      review.settle(at)
      expect proposal.changes(review, :programmed)
        == [:set_valves(programmed[at], [(valve, state)])]
    }
  }

  expect slips_unpaired == 16
}

fn found_in(work: Work) -> List<Pair> {
  loaded = study.read(work.documents)
  pairing.pair_steps(loaded.plant, loaded.written, loaded.programmed, around: work.pairs_around)
}

fn review_of(work: Work) -> Review {
  pairs = regrouping.regroup(found_in(work), work.kept_apart, work.by_hand)
  Review(study.read(work.documents).plant, pairs, earlier: work.rulings)
}

// The table, with one row given the name and the valves of one of the other's.
fn with_slip(edit rng: Rng, table: Document, other: Document) -> Document {
  var lines = table.text.lines().map(line => Text(line))
  (at, theirs) = (1 + rng.below(lines.size - 1), other.text.lines()[1..])
  lines[at] = "{lines[at].cut(',').0},{theirs[rng.below(theirs.size)].cut(',').1 else ""}"
  Document { ..table, text: lines.join("\n") }
}

fn is_in(pair: Pair, loaded: Study) -> Bool {
  loaded.written.any(step => step == pair.written)
    and loaded.programmed.any(step => step == pair.programmed)
}

test "through any pairing, unpairing and loading, each row has just the reason that it was given" {
  var rng = random.new(each(0..40))
  var work = Work { documents: some_study(edit rng).0 }
  var reasons = List<(Pair, Text)>(), mine = List<Pair>()
  for turn in 0..40 {
    var review = review_of(work)
    rows = review.rulings.filter_map(ruling => ruling.pair)
    expect mine.all(pair => rows.has(pair)) and work.by_hand == mine
    for at, row in rows {
      expect review.rulings[at].note == (reasons.last_where(it => it.0 == row)?.1 else "")
    }

    at = Size(rng.below(rows.size))
    offers = regrouping.offers(rows, rows[at]).filter(pair => regrouping.can_join(rows, pair))
    if rng.chance(0.4) {
      review.set_note(at, "{turn}")
      reasons.push((rows[at], "{turn}"))
      work = work.with_rulings(review.rulings)
    } else if rng.chance(0.2) {
      // A name that's never used again, so that a step that has changed doesn't come back.
      slipped = with_slip(edit rng, work.documents.programmed, work.documents.written)
      programmed = Document { ..slipped, text: slipped.text.replace("Job ", "T{turn} ") }
      work = work.with_documents(Documents { ..work.documents, programmed })
      mine.retain(pair => is_in(pair, study.read(work.documents)))
    } else if rows[at].has_both() {
      work = work.without_pair(rows[at])
      mine.retain(pair => pair != rows[at])
      after = review_of(work).rulings.filter_map(ruling => ruling.pair)
      expect after.size == rows.size + 1
      expect after.all(row => rows.has(row) or rows[at].halves().has(row))
    } else if not offers.is_empty() {
      pair = offers[rng.below(offers.size)]
      if not found_in(work).has(pair) { mine.push(pair) }
      work = work.with_pair(pair, found_in(work))
      after = review_of(work).rulings.filter_map(ruling => ruling.pair)
      expect after.size == rows.size - 1 and after.filter(row => not rows.has(row)) == [pair]
    }
  }
}
