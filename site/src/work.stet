// All that's kept between visits.
import json { Json }
import ./files/diagram
import ./files/study { Documents, Study }
import ./rules/addition { Addition, additions_in }
import ./rules/pair { Pair, Side }
import ./rules/pairing
import ./rules/plant { Plant }
import ./rules/regrouping
import ./rules/review { Review, Ruling }

// `kept_apart` has the pairs that the engineer says are two different steps, and `by_hand` those
// that she has made herself. If those were in the page's way when the files were loaded, it
// `pairs_around` them until the next load, so that unpairing one changes no other row. If the
// sequence `repeats`, its first step follows its last.
pub data Work {
  documents: Documents,
  kept_apart: List<Pair> = [],
  by_hand: List<Pair> = [],
  pairs_around: List<Pair> = [],
  rulings: List<Ruling> = [],
  additions: List<Addition> = [],
  repeats: Bool = true,
}

pub Work is Json

// It's none for a diagram that was saved before the reader became as strict as it is now.
fn Work.plant(self) -> Plant? {
  diagram.read(@documents.diagram.text) catch _ { none }
}

fn have_same_valves(first: Plant, second: Plant) -> Bool {
  first.valves.map(valve => valve.tag) == second.valves.map(valve => valve.tag)
}

// The pairs made by hand that outlast loading, and those that the page has to pair around. That's
// none if its own pairs leave room for them all, since going around them could move those.
fn Work.hand_pairs_in(self, loaded: Study) -> (List<Pair>, List<Pair>) {
  if @by_hand.is_empty() { return ([], []) }
  kept = regrouping.surviving(@by_hand, loaded.written, loaded.programmed)
  found = pairing.pair_steps(loaded.plant, loaded.written, loaded.programmed)
  rows = regrouping.regroup(found, @kept_apart, [])
  (kept, if kept.all(pair => regrouping.can_join(rows, pair)) { [] } else { kept })
}

// A ruling is kept for as long as its two steps stay as they were. On a changed diagram it has to
// be made again, and if the valves themselves have changed, its choices mean nothing.
pub fn Work.with_documents(self, documents: Documents) -> Work {
  claim if succeeds { result.repeats == @repeats }
  claim if succeeds {
    now = study.read(documents).plant
    result.documents == documents and match @plant() {
      some(was) if was == now => result.rulings == @rulings and result.kept_apart == @kept_apart
      some(was) if was.valves.map(it => it.tag) != now.valves.map(it => it.tag) =>
        result.rulings.is_empty()
      else => result.rulings == @rulings.map(ruling => Ruling { ..ruling, status: :open })
    }
  }

  // The same goes for the added steps.
  claim if succeeds {
    if @plant() == study.read(documents).plant {
      result.additions == @additions
    } else {
      every it in result.additions { not it.is_settled }
    }
  }

  // Loading makes no pair by hand, and other valves clear them all.
  claim if succeeds {
    tags = study.read(documents).plant.valves.map(it => it.tag)
    every pair in result.by_hand {
      @by_hand.has(pair) and if @plant() is some(was) { was.valves.map(it => it.tag) == tags }
    }
  }

  (before, loaded) = (@plant(), study.read(documents))
  if before is some(known) and not have_same_valves(known, loaded.plant) {
    return Work { documents, by_hand: [], pairs_around: [], additions: [], repeats: @repeats }
  }

  (by_hand, pairs_around) = @hand_pairs_in(loaded)
  kept = Work { ..self, documents, by_hand, pairs_around }
  if before == loaded.plant { return kept }
  Work {
    ..kept,
    rulings: @rulings.map(ruling => Ruling { ..ruling, status: :open }),
    additions: @additions.map(it => Addition { ..it, is_settled: false }),
  }
}

// `steps` counts those whose decision or reason would be lost, the added ones that would be
// `removed`, which are named, and the pairs made by hand that would be `unpaired`.
pub data Cost { steps: Int, removed: List<Text>, unpaired: List<Pair> }

pub fn Work.cost_of_loading(self, documents: Documents, shown: [Pair]) -> Cost {
  (next, found) = (@with_documents(documents), study.read(documents))
  suggested =
    pairing.pair_steps(found.plant, found.written, found.programmed, around: next.pairs_around)
  paired = regrouping.regroup(suggested, next.kept_apart, next.by_hand)
  after = Review(found.plant, paired, earlier: next.rulings).rulings
  before = @rulings.filter(it => shown.any(pair => pair == it.pair))
  unpaired = @by_hand.filter(pair => not next.by_hand.has(pair))
  lost = before.count(it => {
    (it.status is not :open or not it.note.is_blank())
      and not after.has(it)
      and not unpaired.any(pair => pair == it.pair)
  })

  removed = @additions.filter(it => next.additions.is_empty() or it.row_in(after) is none)
  reopened = @additions.count(it => not removed.has(it) and not next.additions.has(it))
  Cost {
    steps: lost + reopened + removed.size + unpaired.size,
    removed: removed.map(it => it.ruling().name()),
    unpaired,
  }
}

// One of the pairs that the page has `found` is only put back together, and isn't by hand.
pub fn Work.with_pair(self, pair: Pair, found: [Pair]) -> Work {
  claim result == Work { ..self, kept_apart: result.kept_apart, by_hand: result.by_hand }
  claim every it: Pair {
    result.kept_apart.has(it) == (@kept_apart.has(it) and it != pair)
      and result.by_hand.has(it) == (@by_hand.has(it) or (it == pair and not found.has(it)))
  }

  Work {
    ..self,
    kept_apart: @kept_apart.filter(other => other != pair),
    by_hand: if found.has(pair) { @by_hand } else { @by_hand + [pair] },
  }
}

pub fn Work.without_pair(self, pair: Pair) -> Work {
  claim result == Work { ..self, kept_apart: result.kept_apart, by_hand: result.by_hand }
  claim every it: Pair {
    result.kept_apart.has(it) == (@kept_apart.has(it) or it == pair)
      and result.by_hand.has(it) == (@by_hand.has(it) and it != pair)
  }

  Work {
    ..self,
    kept_apart: @kept_apart + [pair],
    by_hand: @by_hand.filter(other => other != pair),
  }
}

// Each of the ruling's steps is in one of the rows.
fn has_steps_in(ruling: Ruling, rows: [Ruling]) -> Bool {
  Side.all.all(side => {
    ruling.step(side) is none or rows.any(row => row.step(side) == ruling.step(side))
  })
}

// Saves a review's rows. A ruling outlasts its row, in case its steps are paired that way again.
pub fn Work.with_rulings(self, rows: [Ruling]) -> Work {
  claim result.documents == @documents and result.kept_apart == @kept_apart
  claim result.repeats == @repeats and result.additions == additions_in(rows)
  claim result.by_hand == @by_hand and result.pairs_around == @pairs_around
  spec own = rows.filter(row => row.pair is not none)
  claim result.rulings.size >= own.size and result.rulings[..own.size] == own
  claim every ruling in @rulings {
    result.rulings.has(ruling)
      or rows.any(row => row.pair == ruling.pair)
      or (ruling.step(:written) is some(step) and rows.all(row => row.step(:written) != step))
      or (ruling.step(:programmed) is some(step) and rows.all(row => row.step(:programmed) != step))
  }

  // It makes up no ruling on steps that are now paired another way.
  claim every ruling in result.rulings { rows.has(ruling) or @rulings.has(ruling) }

  set_aside = @rulings.filter(ruling => {
    not rows.any(row => row.pair == ruling.pair) and has_steps_in(ruling, rows)
  })

  rulings = rows.filter(row => not row.is_added()) + set_aside
  Work { ..self, rulings, additions: additions_in(rows) }
}
