// The form that the work has in the browser's storage, which older pages wrote and can still read.
// It differs from Work only in letting a ruling have no pair, though no page has saved one so.
import json { Json }
import ./files/study { Documents }
import ./rules/addition { Addition }
import ./rules/pair { Pair }
import ./rules/plant { State }
import ./rules/ruling { PairRuling, Status }

pub data SavedWork {
  documents: Documents,
  kept_apart: List<Pair> = [],
  by_hand: List<Pair> = [],
  pairs_around: List<Pair> = [],
  rulings: List<SavedRuling> = [],
  additions: List<Addition> = [],
  repeats: Bool = true,
}

pub SavedWork is Json

pub data SavedRuling {
  pair: Pair?,
  choices: List<State?>,
  status: Status = :open,
  reason: Text = "",
}

pub SavedRuling is Json {
  reason as "note"
  removed = ["own_name", "tie"]
}

pub fn SavedRuling.new(take it: PairRuling) -> SavedRuling {
  SavedRuling { pair: it.pair, choices: it.choices, status: it.status, reason: it.reason }
}

pub fn SavedRuling.read(self) -> PairRuling? {
  PairRuling { pair: try @pair, choices: @choices, status: @status, reason: @reason }
}
