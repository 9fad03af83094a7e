// All that's kept between visits.
import json { Json }
import ./files/diagram
import ./files/study { Documents, Study }
import ./lineup { Lineup }
import ./rules/addition { Addition, carried, is_only_opened }
import ./rules/pair { Pair }
import ./rules/plant { Plant }
import ./rules/regrouping
import ./rules/review { Review }
import ./rules/ruling { PairRuling }
import ./saved_work { SavedRuling, SavedWork }

// `kept_apart` has the pairs that the engineer says are two different steps, and `by_hand` those
// that she has made herself. If those were in the page's way when the files were loaded, it
// `pairs_around` them until the next load, so that unpairing one changes no other row. If the
// sequence `repeats`, its first step follows its last.
pub data Work {
  documents: Documents,
  kept_apart: List<Pair> = [],
  by_hand: List<Pair> = [],
  pairs_around: List<Pair> = [],
  rulings: List<PairRuling> = [],
  additions: List<Addition> = [],
  repeats: Bool = true,
}

pub Work is Json

pub Work is StandIn {
  fn stand_in(self) -> SavedWork {
    SavedWork {
      documents: @documents,
      kept_apart: @kept_apart,
      by_hand: @by_hand,
      pairs_around: @pairs_around,
      rulings: @rulings.map(it => SavedRuling(it)),
      additions: @additions,
      repeats: @repeats,
    }
  }

  fn from_stand_in(take saved: SavedWork) -> Work? {
    Work {
      documents: saved.documents,
      kept_apart: saved.kept_apart,
      by_hand: saved.by_hand,
      pairs_around: saved.pairs_around,
      rulings: saved.rulings.filter_map(it => it.read()),
      additions: saved.additions,
      repeats: saved.repeats,
    }
  }
}

// It's none for a diagram that was saved before the reader became as strict as it is now.
fn Work.plant(self) -> Plant? {
  diagram.read(@documents.diagram.text) catch _ { none }
}

fn have_same_valves(first: Plant, second: Plant) -> Bool {
  first.valves.map(valve => valve.tag) == second.valves.map(valve => valve.tag)
}

// The pairs made by hand that outlast loading, and those that the page has to pair around. That's
// none if its own pairs leave room for them all, since going around them could move those.
fn Work.hand_pairs_in(self, loaded: Study) -> (List<Pair>, List<Pair>) {
  if @by_hand.is_empty() { return ([], []) }
  kept = regrouping.surviving(@by_hand, loaded.written, loaded.programmed)
  rows = Lineup(loaded).rows(@kept_apart, [])
  (kept, if kept.all(pair => regrouping.can_join(rows, pair)) { [] } else { kept })
}

// The rows that the tables' own steps are in.
fn Work.pairs_in(self, loaded: Study) -> List<Pair> {
  Lineup(loaded, around: @pairs_around).rows(@kept_apart, @by_hand)
}

// The rows that were showing, as far as the rulings tell, for when the files can't be read.
pub fn Work.last_shown(self) -> List<Pair> {
  known = (@rulings.map(it => it.pair) + @by_hand).flat_map(pair => if @kept_apart.has(pair) {
    pair.halves()
  } else {
    [pair]
  })

  whole = known.filter(pair => pair.has_both())
  Set.of(known)
    .keys()
    .filter(pair => pair.has_both() or not whole.any(it => it.shares_a_step(pair)))
}

// A ruling goes with its row. One that's out of sight is kept while its steps stay as they were,
// unless it would come back into sight by itself.
fn outlasts(ruling: PairRuling, before: [Pair], after: [Pair]) -> Bool {
  pair = ruling.pair
  before.has(pair) == after.has(pair) and pair.has_steps_in(before) and pair.has_steps_in(after)
}

// Loads the documents in place of the rows that are `shown`. On a changed diagram each ruling has
// to be made again, and if the valves themselves have changed, its choices mean nothing.
pub fn Work.with_documents(self, documents: Documents, shown: [Pair]) -> Work {
  claim if succeeds { result.repeats == @repeats }
  claim if succeeds {
    now = study.read(documents).plant
    left = @rulings.filter(it => outlasts(it, shown, result.pairs_in(study.read(documents))))
    result.documents == documents and match @plant() {
      some(was) if was == now => result.rulings == left and result.kept_apart == @kept_apart
      some(was) if was.valves.map(it => it.tag) != now.valves.map(it => it.tag) =>
        result.rulings.is_empty()
      else => result.rulings == left.map(ruling => PairRuling { ..ruling, status: :open })
    }
  }

  // Nothing is saved on a row that's new, so it starts afresh, or on one that has gone.
  claim if succeeds {
    rows = result.pairs_in(study.read(documents))
    every ruling in result.rulings { rows.has(ruling.pair) == shown.has(ruling.pair) }
  }

  // On the same diagram, a row that's still there keeps its ruling.
  claim if succeeds and @plant() == study.read(documents).plant {
    rows = result.pairs_in(study.read(documents))
    every ruling in @rulings {
      if shown.has(ruling.pair) and rows.has(ruling.pair) { result.rulings.has(ruling) }
    }
  }

  // An added step goes with its row too.
  claim if succeeds {
    rows = result.pairs_in(study.read(documents))
    if @plant() == study.read(documents).plant {
      is_only_opened(result.additions, @additions.filter(it => it.row_in(rows) is not none))
    } else {
      every it in result.additions { not it.is_settled }
    }
  }

  // Loading makes no pair by hand, and other valves clear them all.
  claim if succeeds {
    tags = study.read(documents).plant.valves.map(it => it.tag)
    every pair in result.by_hand {
      @by_hand.has(pair) and if @plant() is some(was) { was.valves.map(it => it.tag) == tags }
    }
  }

  (before, loaded) = (@plant(), study.read(documents))
  if before is some(known) and not have_same_valves(known, loaded.plant) {
    return Work { documents, by_hand: [], pairs_around: [], additions: [], repeats: @repeats }
  }

  (by_hand, pairs_around) = @hand_pairs_in(loaded)
  paired = Work { ..self, documents, by_hand, pairs_around }
  rows = paired.pairs_in(loaded)
  rulings = @rulings.filter(it => outlasts(it, shown, rows))
  additions = carried(@additions.filter(it => it.row_in(rows) is not none), shown, rows)
  if before == loaded.plant { return Work { ..paired, rulings, additions } }
  Work {
    ..paired,
    rulings: rulings.map(ruling => PairRuling { ..ruling, status: :open }),
    additions: additions.map(it => it.opened()),
  }
}

// `steps` counts those whose decision or reason would be lost, even if that's `out_of_sight`, the
// added ones that would be `removed`, which are named, and the pairs made by hand that would be
// `unpaired`.
pub data Cost { steps: Int, out_of_sight: List<Pair>, removed: List<Text>, unpaired: List<Pair> }

pub fn Work.cost_of_loading(self, documents: Documents, shown: [Pair]) -> Cost {
  (next, loaded) = (@with_documents(documents, shown), study.read(documents))
  lost = @rulings
    .filter(it => (it.status is not :open or not it.reason.is_blank()) and not next.rulings.has(it))
    .map(it => it.pair)
  unpaired = @by_hand.filter(pair => not next.by_hand.has(pair))
  out_of_sight = lost.filter(pair => not shown.has(pair) and pair.has_steps_in(shown))

  // A step counts once, however many ways it has been paired.
  var counted = List<Pair>()
  for pair in unpaired + lost.filter(it => shown.has(it)) + out_of_sight {
    if not counted.any(it => it.shares_a_step(pair)) { counted.push(pair) }
  }

  steps = regrouping.all_alone(loaded.written, loaded.programmed)
  removed = @additions.filter(it => next.additions.is_empty() or it.row_in(steps) is none)
  reopened = @additions.count(it => not removed.has(it) and not next.additions.has(it))
  Cost {
    steps: counted.size + reopened + removed.size,
    out_of_sight,
    removed: removed.map(it => it.title()),
    unpaired,
  }
}

// Saves a review's rows. A ruling outlasts its row, in case its steps are paired that way again.
pub fn Work.with_rulings(self, review: Review) -> Work {
  spec own = review.pair_rulings()
  claim result == Work { ..self, rulings: result.rulings, additions: review.additions() }
  claim result.rulings.size >= own.size and result.rulings[..own.size] == own
  claim every ruling in @rulings {
    result.rulings.has(ruling)
      or own.any(it => it.pair == ruling.pair)
      or (ruling.pair.written is some(step) and own.all(it => it.pair.written != step))
      or (ruling.pair.programmed is some(step) and own.all(it => it.pair.programmed != step))
  }

  // It makes up no ruling on steps that are now paired another way.
  claim every ruling in result.rulings { own.has(ruling) or @rulings.has(ruling) }

  showing = review.pair_rulings()
  rows = showing.map(it => it.pair)
  set_aside = @rulings.filter(it => not rows.has(it.pair) and it.pair.has_steps_in(rows))
  Work { ..@anchored(review), rulings: showing + set_aside }
}

// The work, with each added step tied to the row that it follows in the review. A change to the
// rows starts from this, since what's saved may still name a row that has gone.
pub fn Work.anchored(self, review: Review) -> Work {
  Work { ..self, additions: review.additions() }
}

// One of the pairs that the page has found is only put back together, and isn't by hand.
pub fn Work.with_pair(self, review: Review, pair: Pair, lineup: Lineup) -> Work {
  claim result == Work {
    ..self,
    kept_apart: result.kept_apart,
    by_hand: result.by_hand,
    additions: review.additions(),
  }

  claim every it: Pair {
    result.kept_apart.has(it) == (@kept_apart.has(it) and it != pair)
      and result.by_hand.has(it) == (@by_hand.has(it) or (it == pair and not lineup.has_found(it)))
  }

  Work {
    ..@anchored(review),
    kept_apart: @kept_apart.filter(other => other != pair),
    by_hand: if lineup.has_found(pair) { @by_hand } else { @by_hand + [pair] },
  }
}

// Unlike pairing and loading, this saves the rulings too, touched or not. Once one of the page's
// pairs is rejoined, its ruling is all that's left to tell `last_shown` that it's whole.
pub fn Work.without_pair(self, review: Review, pair: Pair, lineup: Lineup) -> Work {
  claim result == Work {
    ..@with_rulings(review),
    kept_apart: result.kept_apart,
    by_hand: result.by_hand,
    additions: result.additions,
  }

  claim is_only_opened(result.additions, review.additions())
  claim every it: Pair {
    result.kept_apart.has(it) == (@kept_apart.has(it) or it == pair)
      and result.by_hand.has(it) == (@by_hand.has(it) and it != pair)
  }

  saved = @with_rulings(review)
  (kept_apart, by_hand) = (@kept_apart + [pair], @by_hand.filter(other => other != pair))
  additions = carried(saved.additions, review.pairs(), lineup.rows(kept_apart, by_hand))
  Work { ..saved, kept_apart, by_hand, additions }
}
