// Follows leftovers from the tables to the list, the findings, the record and the proposal.
import json
import test_tabs { BrowserTab, css, open_tab }
import ../files/study { Document, Documents }
import ./clicks { decide, load, show }
import ./helpers {
  both_with, caustic, cautions, forward, marks, numbered, open_with, pipes_matching, rinse,
  rinse_the_bypass, rows_marked, standing, status, tables, warm,
}
import ./stored { open_stored }

with test_tabs

fn found_in(tab: BrowserTab, row: Int, side: Str) -> List<Text> {
  show(tab, row)
  cautions(tab, side)
}

const unrinsed =
  "Cleaning fluid that left Caustic tank in step 1 could reach Product tank. It waited in Raw feed."

test "milk straight after a wash is a warning, which is settled by itself and is on the record" {
  tab = open_with(both_with([caustic, forward]), repeats: false)
  expect tab.texts(css(".step .verdict")) == ["Same", "Same"] and rows_marked(tab, "Warning") == [1]
  tab.click("Settle 1 matching step")
  expect found_in(tab, 1, "written") == [unrinsed] and cautions(tab, "programmed") == [unrinsed]
  expect tab.count(css("[data-side] .findings li")) == 2
  tab.click("Settle step")
  tab.click("Proposal")
  expect tab.texts(css(".entry mark"))
    == ["Warning, as written: {unrinsed}", "Warning, as programmed: {unrinsed}"]
}

fn holding(tab: BrowserTab, sheet: Str, fluid: Str) -> List<Text> {
  plant = study.read(study.sample).plant
  pipes = pipes_matching(tab, plant, "{sheet} [data-name='*'] [data-held={fluid}]")
  pipes.map(pipe => plant.pipes[pipe].name)
}

test "each diagram marks what its pipes hold as the step begins, and the key says how" {
  tab = open_with(both_with([caustic, forward]), repeats: false)
  expect tab.count(css(".diagram .leftover")) == 0
  show(tab, 1)
  for sheet in ["[data-side=written]", "[data-side=programmed]", ".proposed"] {
    expect holding(tab, sheet, "cleaning")
      == ["Raw feed", "Holding tube", "Transfer line", "Caustic line", "Wash header", "Return line"]
    expect holding(tab, sheet, "raw") == ["Silo line"]
  }

  expect tab.texts(css(".legend li:has([data-held=raw])")) == ["Leftover raw milk"]
  expect tab.texts(css(".legend li:has([data-held=cleaning])")) == ["Leftover cleaning fluid"]
}

test "warming up clears raw milk, but only if there's milk to do it, and not cleaning fluid" {
  (cold, still_raw) = (
    "V1 V3 V12",
    "Raw milk that left Raw silo in step 1 could reach Product tank. It waited in Holding tube.",
  )
  (steps, said) = each<(List<Text>, List<Text>)>(
    ([cold, forward], [still_raw]),
    ([cold, warm, forward], []),
    ([cold, "V2 V3 V12", forward], [still_raw]),
    ([caustic, warm, forward], [unrinsed]),
  )

  tab = open_with(both_with(steps), repeats: false)
  expect found_in(tab, steps.size - 1, "written") == said
  expect rows_marked(tab, "Warning").size == said.size
}

fn bypass_washed() -> Documents {
  (wash, run) = ("V6 V7 V9 V10 V12 V14", "{forward} V7")
  tables(numbered([wash, "{rinse} V6 V7", run]), numbered([wash, "{rinse} V6", run]))
}

const left_in_bypass =
  "Cleaning fluid that left Caustic tank in step 1 could reach Product tank. It waited in Bypass."

test "each table is followed by itself" {
  tab = open_with(bypass_washed(), repeats: false)
  expect tab.texts(css(".step .verdict")) == ["Same", "Flow differs", "Same"]
  expect found_in(tab, 2, "written") == [] and cautions(tab, "programmed") == [left_in_bypass]
  expect rows_marked(tab, "Warning") == [2]
}

test "a carry-over may take until the third run" {
  steps: List<Text> = [forward, "V3 V7 V8 V10 V12", "V3 V6 V9 V10 V12", "V3 V8 V10 V12"]
  tab = open_with(both_with(steps), repeats: false)
  expect rows_marked(tab, "Warning") == []
  tab.click("Sequence repeats")
  expect rows_marked(tab, "Warning") == [0]
  expect found_in(tab, 0, "written") == [
    "Cleaning fluid that left Caustic tank in step 3 could reach Product tank. It waited in Bypass, and was moved by step 2 to Transfer line. That takes until run 3.",
  ]
}

test "water leaves nothing if it's from a rinse tank, but is a danger from either kind" {
  (kind, warned) = each<(Str, List<Size>)>(("rinse", []), ("cleaning", [1]))
  text = study.sample.diagram.text.replace("rinse,", "{kind},")
  documents = both_with([rinse, forward, "V4 V5 V8 V10"])
  tab = open_with(Documents { ..documents, diagram: Document { name: "", text } }, repeats: false)
  expect rows_marked(tab, "Warning") == warned and rows_marked(tab, "Dangerous") == [2]
}

// The fluids that each of the sample's steps has a carry-over of.
fn sample_findings(tab: BrowserTab) -> List<Text> {
  var found = List<Text>()
  for row in 0..11 {
    for side in ["written", "programmed"] {
      for fluid in Set.of(found_in(tab, row, side).map(it => Text(it.cut_text(" that").0))) {
        found.push("{tab.texts(css("#row-{row} [data-side={side}] b"))[0]}: {fluid}")
      }
    }
  }

  found
}

test "the sample has three carry-overs, and one if it doesn't repeat" {
  set_time_limit(120s)
  tab = open_tab("/")
  expect tab.is_checked("Sequence repeats") and tab.is_enabled("Settle 3 matching steps")
  expect sample_findings(tab) == ["3: Cleaning fluid", "4: Cleaning fluid", "40: Raw milk"]
  tab.click("Sequence repeats")
  expect sample_findings(tab) == ["40: Raw milk"]
}

test "the switch is on in work that was saved before there was one" {
  tab = open_stored("\{\"documents\":{json.encode(both_with([forward, caustic]))}}")
  expect tab.is_checked("Sequence repeats") and rows_marked(tab, "Warning") == [0]
}

test "the switch can be undone, and outlasts a reload, starting over and another diagram" {
  tab = open_tab("/")
  tab.click("Sequence repeats")
  tab.click("Undo")
  expect tab.is_checked("Sequence repeats")
  for label in ["Redo", "Settle 3 matching steps", "Start over", "Clear decisions", "Load files"] {
    tab.click(label)
  }

  row = "valve,V1,5:6,Silo outlet\n"
  load(tab, "Pipe diagram", study.sample.diagram.text.replace(row, "") + row, name: "sorted.csv")
  tab.reload()
  expect tab.is_visible("sorted.csv") and not tab.is_checked("Sequence repeats")
}

test "a step's first ten carry-overs are listed, and the rest are counted" {
  points = List.filled_by(12, x => "{x + 8}:0")
  text = "Kind,Name,Place\nraw,Silo,0:0\npipe,A,0:0 2:0\nvalve,V1,2:0\npipe,B,2:0 4:0\nvalve,V2,4:0"
    + "\npipe,C,4:0 {points.join(" ")}\n{points.map(at => "product,Tank {at},{at}").join("\n")}"
  tab = open_with(Documents { ..both_with(["V1", "V2"]), diagram: Document { name: "", text } })
  said = found_in(tab, 1, "written")
  expect said[9] == "Raw milk that left Silo in step 1 could reach Tank 17:0. It waited in B."
  expect said[10..] == ["And 2 more like these."]
}

test "a proposed step with a carry-over can be settled, but the proposal is a draft that links to it" {
  tab = open_with(both_with([caustic, forward]), repeats: false)
  expect marks(tab, 0) == ["Same"] and marks(tab, 1) == ["Same", "Warning", "Carry-over"]
  for label in ["Settle step", "Proposal"] { tab.click(label) }
  expect tab.texts(css(".standing p"))
    == ["Draft, with 1 step still to decide.", "Draft, with a carry-over in 1 step."]
  tab.click(css(".carry-overs .link", text: "Step 2"))
  expect tab.texts(css(".proposed .caution")) == [unrinsed]
  tab.click("Settle step")
  expect status(tab) == "Settled." and rows_marked(tab, "Carry-over") == [1]
  tab.click("Proposal")
  expect standing(tab) == "Draft" and tab.texts(css(".standing .link")) == ["Step 2"]
}

test "which table is followed in one step decides whether a later one has a carry-over" {
  (choice, expected) = each(("Use written", "Ready"), ("Use programmed", "Draft"))
  tab = open_with(bypass_washed(), repeats: false)

  // V7 is still a question, so it counts as closed.
  expect rows_marked(tab, "Carry-over") == [2]
  for row in [2, 0] { decide(tab, row, "Settle step") }

  show(tab, 1)
  tab.click(choice)
  expect marks(tab, 2).has("Carry-over") == (expected == "Draft")
  for label in ["Settle step", "Proposal"] { tab.click(label) }
  expect standing(tab) == expected and tab.count(css(".sequence .state")) == 3 * 15
}

test "a step that's left out neither flushes nor has a carry-over, and takes no number" {
  tab = open_with(tables(numbered([rinse, caustic, rinse, forward]), numbered([caustic])))
  expect rows_marked(tab, "Carry-over") == []
  for row in [0, 2] { decide(tab, row, "Leave out") }

  show(tab, 3)
  expect tab.texts(css(".proposed header p")) == ["Step 2. Click a valve to switch it"]
  expect tab.texts(css(".proposed .caution")) == [unrinsed.replace("step 1", "step 1 (Step 2)")]
  tab.click("Leave out")
  expect rows_marked(tab, "Carry-over") == [] and tab.count(css(".proposed .caution")) == 0
}

test "the proposal states whether the sequence repeats, and is ready only as it's stated" {
  tab = open_with(both_with([forward, caustic]), repeats: false)
  for label in ["Settle 2 matching steps", "Proposal"] { tab.click(label) }
  expect standing(tab) == "Ready" and tab.has_text(css(".repeats"), "“Sequence repeats” is off")
  for label in ["Compare", "Sequence repeats", "Proposal"] { tab.click(label) }
  expect standing(tab) == "Draft" and tab.has_text(css(".repeats"), "“Sequence repeats” is on")
}

test "the sample as written is a draft until its bypass is rinsed" {
  tab = open_tab("/")
  for row in 0..11 {
    show(tab, row)
    tab.press("w")
    if row == 9 { tab.click("Set V5 closed") }
    tab.click(if row == 4 { "Leave out" } else { "Settle step" })
  }

  expect rows_marked(tab, "Carry-over") == [2, 3]
  tab.click("Proposal")
  expect standing(tab) == "Draft"
  expect tab.texts(css(".standing .link"))
    == ["Step 3 (Forward flow to tank)", "Step 4 (Run and fill cartons)"]
  rinse_the_bypass(tab)
  expect standing(tab) == "Ready"
  tab.click("Compare")
  expect rows_marked(tab, "Carry-over") == []
}
