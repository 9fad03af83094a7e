// All that's kept between visits.
import json { Json }
import ./files/study { Documents }
import ./rules/pair { Pair }
import ./rules/review { Ruling }

// `kept_apart` has the pairs that the engineer says are two different steps.
pub data Work { documents: Documents, kept_apart: List<Pair> = [], rulings: List<Ruling> = [] }

pub Work is Json

// Saved work is of no use unless its documents can be read.
pub fn read(text: Str) -> Work? {
  found = try json.try_decode<Work>(text)
  _ = study.read(found.documents) catch _ { return none }
  found
}

// A ruling is kept for as long as its two steps stay as they were. On a changed diagram it has to
// be made again, and if the valves themselves have changed, its choices mean nothing.
pub fn Work.with_documents(self, documents: Documents) -> Work {
  claim if succeeds {
    (was, now) = (study.read(@documents).plant, study.read(documents).plant)
    result.documents == documents
      and if now == was {
        result.rulings == @rulings and result.kept_apart == @kept_apart
      } else {
        (every ruling in result.rulings { ruling.status is :open })
          and (result.rulings.is_empty()
            or now.valves.map(it => it.tag) == was.valves.map(it => it.tag))
      }
  }

  (before, after) = (study.read(@documents).plant, study.read(documents).plant)
  if after == before { return Work { ..self, documents } }
  if after.valves.map(valve => valve.tag) != before.valves.map(valve => valve.tag) {
    return Work { documents }
  }

  Work { ..self, documents, rulings: @rulings.map(ruling => Ruling { ..ruling, status: :open }) }
}
