// The three files that a comparison starts from.
import json { Json }
import ../rules/plant { Plant, Step }
import ../rules/warning { Mentions }
import ./diagram
import ./step_table

pub data Document { name: Text, text: Text }

pub fn Document.title(self) -> Str {
  if @name.is_blank() { "Untitled" } else { @name }
}

pub data Documents { diagram: Document, written: Document, programmed: Document }
pub Documents is Json

// A made-up dairy, whose tables give every verdict except "Heat differs".
pub const sample = Documents {
  diagram: Document { name: "Tōtara Flat Dairy (a made-up sample)", text: sample_diagram },
  written: Document { name: "SOP 14, revision C", text: sample_written },
  programmed: Document { name: "PLC 2 export", text: sample_programmed },
}

const sample_diagram: Str = embed "../sample/diagram.csv"
const sample_written: Str = embed "../sample/written.csv"
const sample_programmed: Str = embed "../sample/programmed.csv"

pub data Study { plant: Plant, written: List<Step>, programmed: List<Step>, mentions: Mentions }

pub fn read(documents: Documents) -> Study {
  // Each table comes from its own document, and is read against this diagram.
  claim if succeeds {
    result.plant == diagram.read(documents.diagram.text)
      and result.written == step_table.read(result.plant, documents.written.text).steps
      and result.programmed == step_table.read(result.plant, documents.programmed.text).steps
  }

  claim if succeeds {
    result.mentions.written == step_table.read(result.plant, documents.written.text).mentions
      and result.mentions.programmed
        == step_table.read(result.plant, documents.programmed.text).mentions
  }

  plant = diagram.read(documents.diagram.text)
  written = step_table.read(plant, documents.written.text)
  programmed = step_table.read(plant, documents.programmed.text)
  mentions = Mentions { written: written.mentions, programmed: programmed.mentions }
  Study { plant, written: written.steps, programmed: programmed.steps, mentions }
}
