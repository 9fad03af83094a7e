// All that's kept between visits.
import json { Json }
import ./files/study { Documents }
import ./rules/pair { Pair }
import ./rules/review { Ruling }

// `kept_apart` has the pairs that the engineer says are two different steps.
pub data Work {
  documents: Documents = study.sample,
  kept_apart: List<Pair> = [],
  rulings: List<Ruling> = [],
}

pub Work is Json

// Saved work is of no use unless its documents can be read.
pub fn read(text: Str) -> Work? {
  found = try json.try_decode<Work>(text)
  _ = study.read(found.documents) catch _ { return none }
  found
}
