// All that's kept between visits.
import json { Json }
import ./files/study { Documents }
import ./lineup { Lineup }
import ./rules/addition { Addition, carried, is_only_opened }
import ./rules/pair { Pair }
import ./rules/review { Review }
import ./rules/ruling { PairRuling }
import ./saved_work { SavedRuling, SavedWork }

// `kept_apart` has the pairs that the engineer says are two different steps, and `by_hand` those
// that she has made herself. If those were in the page's way when the files were loaded, it
// `pairs_around` them until the next load, so that unpairing one changes no other row. If the
// sequence `repeats`, its first step follows its last.
pub data Work {
  documents: Documents,
  kept_apart: List<Pair> = [],
  by_hand: List<Pair> = [],
  pairs_around: List<Pair> = [],
  rulings: List<PairRuling> = [],
  additions: List<Addition> = [],
  repeats: Bool = true,
}

pub Work is Json

pub Work is StandIn {
  fn stand_in(self) -> SavedWork {
    SavedWork {
      documents: @documents,
      kept_apart: @kept_apart,
      by_hand: @by_hand,
      pairs_around: @pairs_around,
      rulings: @rulings.map(it => SavedRuling(it)),
      additions: @additions,
      repeats: @repeats,
    }
  }

  fn from_stand_in(take saved: SavedWork) -> Work? {
    Work {
      documents: saved.documents,
      kept_apart: saved.kept_apart,
      by_hand: saved.by_hand,
      pairs_around: saved.pairs_around,
      rulings: saved.rulings.filter_map(it => it.read()),
      additions: saved.additions,
      repeats: saved.repeats,
    }
  }
}

// Saves a review's rows. A ruling outlasts its row, in case its steps are paired that way again.
pub fn Work.with_rulings(self, review: Review) -> Work {
  spec own = review.pair_rulings()
  claim result == Work { ..self, rulings: result.rulings, additions: review.additions() }
  claim result.rulings.size >= own.size and result.rulings[..own.size] == own
  claim every ruling in @rulings {
    result.rulings.has(ruling)
      or own.any(it => it.pair == ruling.pair)
      or (ruling.pair.written is some(step) and own.all(it => it.pair.written != step))
      or (ruling.pair.programmed is some(step) and own.all(it => it.pair.programmed != step))
  }

  // It makes up no ruling on steps that are now paired another way.
  claim every ruling in result.rulings { own.has(ruling) or @rulings.has(ruling) }

  showing = review.pair_rulings()
  rows = showing.map(it => it.pair)
  set_aside = @rulings.filter(it => not rows.has(it.pair) and it.pair.has_steps_in(rows))
  Work { ..@anchored(review), rulings: showing + set_aside }
}

// The work, with each added step tied to the row that it follows in the review. A change to the
// rows starts from this, since what's saved may still name a row that has gone.
pub fn Work.anchored(self, review: Review) -> Work {
  Work { ..self, additions: review.additions() }
}

// One of the pairs that the page has found is only put back together, and isn't by hand.
pub fn Work.with_pair(self, review: Review, pair: Pair, lineup: Lineup) -> Work {
  claim result == Work {
    ..self,
    kept_apart: result.kept_apart,
    by_hand: result.by_hand,
    additions: review.additions(),
  }

  claim every it: Pair {
    result.kept_apart.has(it) == (@kept_apart.has(it) and it != pair)
      and result.by_hand.has(it) == (@by_hand.has(it) or (it == pair and not lineup.has_found(it)))
  }

  Work {
    ..@anchored(review),
    kept_apart: @kept_apart.filter(other => other != pair),
    by_hand: if lineup.has_found(pair) { @by_hand } else { @by_hand + [pair] },
  }
}

// Unlike pairing and loading, this saves the rulings too, touched or not. Once one of the page's
// pairs is rejoined, its ruling is all that's left to tell `loading.last_shown` that it's whole.
pub fn Work.without_pair(self, review: Review, pair: Pair, lineup: Lineup) -> Work {
  claim result == Work {
    ..@with_rulings(review),
    kept_apart: result.kept_apart,
    by_hand: result.by_hand,
    additions: result.additions,
  }

  claim is_only_opened(result.additions, review.additions())
  claim every it: Pair {
    result.kept_apart.has(it) == (@kept_apart.has(it) or it == pair)
      and result.by_hand.has(it) == (@by_hand.has(it) and it != pair)
  }

  saved = @with_rulings(review)
  (kept_apart, by_hand) = (@kept_apart + [pair], @by_hand.filter(other => other != pair))
  additions = carried(saved.additions, review.pairs(), lineup.rows(kept_apart, by_hand))
  Work { ..saved, kept_apart, by_hand, additions }
}
