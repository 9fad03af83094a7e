// The rows that the tables' steps are in. They're made in two stages, since finding the pairs is
// slow, and needn't be done again when she pairs or unpairs two steps.
import ./files/study { Study }
import ./rules/pair { Pair }
import ./rules/pairing
import ./rules/regrouping

// The rows as the page finds them.
pub type Lineup { found: List<Pair> }

// It leaves room for each of her pairs that it has to go `around`.
pub fn Lineup.new(loaded: Study, around: [Pair] = []) -> Lineup {
  Lineup {
    found: pairing.pair_steps(loaded.plant, loaded.written, loaded.programmed, around: around),
  }
}

pub fn Lineup.has_found(self, pair: Pair) -> Bool { @found.has(pair) }

// The rows as she has changed them.
pub fn Lineup.rows(self, kept_apart: [Pair], by_hand: [Pair]) -> List<Pair> {
  regrouping.regroup(@found, kept_apart, by_hand)
}
