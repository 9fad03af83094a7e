// What the desk does with the work, for tests that have no page.
import json
import ./files/study
import ./lineup { Lineup }
import ./rules/pair { Pair }
import ./rules/pairing
import ./rules/regrouping
import ./rules/review { Review }
import ./rules/warning { Concerns }
import ./work { Work }

// The sample, with its matching steps settled and a reason given for one.
pub fn begun() -> Work {
  loaded = study.read(study.sample)
  pairs = pairing.pair_steps(loaded.plant, loaded.written, loaded.programmed)
  var review = Review(loaded.plant, pairs)
  review.settle_routine_rows(Concerns { mentions: loaded.mentions })
  review.set_reason(1, "As it should be")
  Work { documents: study.sample, kept_apart: [pairs[0]], rulings: review.pair_rulings() }
}

pub fn lineup_of(work: Work) -> Lineup {
  Lineup(study.read(work.documents), around: work.pairs_around)
}

pub fn review_of(work: Work) -> Review {
  pairs = lineup_of(work).rows(work.kept_apart, work.by_hand)
  Review(study.read(work.documents).plant, pairs, earlier: work.rulings)
    .with_additions(work.additions)
}

pub fn reloaded(work: Work) -> Work { json.decode<Work>(json.encode(work)) }

pub fn joined(work: Work, pair: Pair) -> Work {
  reloaded(work.with_pair(review_of(work), pair, lineup_of(work)))
}

pub fn parted(work: Work, pair: Pair) -> Work {
  reloaded(work.without_pair(review_of(work), pair, lineup_of(work)))
}

pub fn rows_of(work: Work) -> List<Pair> { review_of(work).pairs() }

pub fn joinable(rows: [Pair], alone: Pair) -> List<Pair> {
  regrouping.offers(rows, alone).filter(pair => regrouping.can_join(rows, pair))
}
