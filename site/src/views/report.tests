import random { Rng }
import test_tabs { BrowserTab, css, open_tab }
import ../files/helpers as made_up { shut_down, some_study }
import ../files/study { Document, Documents }
import ../rules/helpers as plants { at_risk, residues }
import ../rules/plant { Plant, State, Step, positions }
import ./clicks { decide, show }
import ./helpers {
  carried_out, changes, expect_drawn, expect_held, finish_sample, listed, open_with, pair_at_random,
  spoiled, status, tables, warm, wet_by,
}

with test_tabs

// The valves that each step of the finished sample opens, worked out by hand.
const expected: List<Text> = [
  "V12 V14",
  "V1 V2 V3 V12",
  "V1 V2 V4 V5 V12",
  "V1 V2 V4 V5 V12 V15",
  "V3 V8 V10 V12",
  "V4 V8 V10 V12 V14",
  "V2 V4 V9 V10 V12 V14",
  "V6 V7 V9 V10 V12 V14",
  "V9 V11 V13 V14",
  "V4 V6 V7 V8 V10 V12 V14",
]

fn tags_where(is_wanted: fn(Int) -> Bool) -> Text {
  List.filled_by(15, i => i + 1).filter(is_wanted).map(number => "V{number}").join(" ")
}

fn cells_matching(tab: BrowserTab, step: Int, selector: Str) -> Text {
  tags_where(
    number => tab.count(css("tr[aria-rowindex='{step + 1}'] > :nth-child({number + 3}) {selector}"))
      == 1
  )
}

test "a draft shows no states for an open step, and can't be downloaded" {
  tab = open_tab("/")
  tab.click("Settle 3 matching steps")
  tab.click("Proposal")
  expect tab.is_visible("Draft, with 8 steps still to decide.")
  expect tab.is_disabled("Download CSV") and tab.is_disabled("Print")
  expect tab.count(css(".sequence .state")) == 3 * 15 and tab.count(css(".sequence .badge")) == 8
  tab.click("Go to the first")
  expect tab.texts(css("h2")) == ["Standby"]
}

test "the table has each step's valves as they were settled" {
  set_time_limit(120s)
  tab = open_tab("/")
  finish_sample(tab)
  expect tab.count(css(".standing.ready")) == 1
  expect List.filled_by(10, i => cells_matching(tab, i + 1, "[aria-label=open]")) == expected
  expect List.filled_by(10, i => cells_matching(tab, i + 1, ".valve-body:not(.closed)")) == expected
  expect cells_matching(tab, 4, ".decided") == "V6 V7"
  expect tab.texts(css("tr[aria-rowindex='9'] > *"))[..3] == ["8", "Wash the bypass", "8 / –"]
}

test "each table is told what to change" {
  tab = open_tab("/")
  finish_sample(tab)
  expect changes(tab, "written") == [
    "In step 1, Standby: open V14.",
    "In step 4, Run and fill cartons: close V7.",
    "In step 9, Wash transfer line: close V5.",
    "In step 10, Final rinse: open V6 and V7.",
  ]
  expect changes(tab, "programmed") == [
    "In step 30, FWD_FLOW: close V6 and V7.",
    "In step 40, RUN_FILL: close V6.",
    "Remove step 45, TOP_UP.",
    "In step 60, CIP_PRE: open V12.",
    "In step 70, CIP_CAUSTIC: close V8; open V9.",
    "After step 70, add Wash the bypass, with only V6, V7, V9, V10, V12 and V14 open.",
    "In step 90, CIP_FINAL: open V6 and V7.",
  ]
}

test "the download is the same sequence, as a step table" {
  tab = open_tab("/")
  finish_sample(tab)
  tab.click("Download CSV")
  file = tab.downloads()[0]
  steps = step_table.read(study.read(study.sample).plant, file.text()).steps
  expect file.name == "proposed-sequence.csv"
  expect steps.map(step => tags_where(number => step.states[number - 1] is :open)) == expected
  expect (steps[4].number, steps[4].name) == ("5", "Flush to divert")
}

test "reopening a step makes the proposal a draft again" {
  tab = open_tab("/")
  finish_sample(tab)
  tab.click("Caustic wash")
  tab.click("Reopen")
  tab.click("Proposal")
  expect tab.is_visible("Draft, with 1 step still to decide.") and tab.is_disabled("Download CSV")
}

test "the record says what was found in each difference, and what was decided" {
  tab = open_tab("/")
  tab.type("Reason", "The bypass is for washing only")
  finish_sample(tab)
  expect tab.texts(css(".entry strong")) == [
    "Settled as programmed.",
    "Settled as written.",
    "Settled with V6 closed and V7 closed.",
    "Left out.",
    "Settled as written.",
    "Settled as written.",
    "Settled as written.",
    "Settled as programmed.",
    "Settled with V6 open and V7 open.",
  ]
  expect tab.texts(css(".record > :nth-child(2) :is(.was-dangerous, blockquote)")) == [
    "As programmed: Raw milk from Raw silo could reach Product tank through V1, V6, V7 and V5.",
    "The bypass is for washing only",
  ]
  expect tab.count(css(".record .diagram")) == 8 and tab.count(css(".record .leak")) == 0
}

test "a matching step is on the record if it was overruled, and a warning goes with it" {
  tab = open_tab("/")
  show(tab, 5)
  tab.click("Proposed V1, closed")
  tab.click("Settle step")
  tab.click("Proposal")
  expect tab.texts(css(".entry :is(strong, mark)")) == [
    "Settled with V1 open.",
    "Warning: Cleaning fluid from Rinse tank could reach Raw silo through V8, V10 and V1.",
  ]
}

// The proposal for one step, in which the controller has V12 wrong. Each tag starts with `prefix`.
fn proposal_for(name: Str, number: Str, prefix: Str) -> BrowserTab {
  step = "Step,Name,Open\n{number},{name},{prefix}1 {prefix}2 {prefix}3"
  tab = open_with(Documents {
    diagram: Document { name, text: study.sample.diagram.text.replace(",V", ",{prefix}") },
    written: Document { name, text: step },
    programmed: Document { name, text: "{step} {prefix}12" },
  })

  tab.resize(1280, 800)
  for label in ["Use written", "Settle step", "Proposal"] { tab.click(label) }
  tab
}

// A sheet of A4 is this many pixels wide, inside its margins.
const paper_width = 718

fn expect_printed_whole(tab: BrowserTab) {
  tab.resize(paper_width, 1000)
  tab.set_printing(true)
  boxes = tab.bounding_boxes(css(".sequence .state"))
  expect boxes.size == 15 and boxes.all(box => box.x + box.width <= F64(paper_width))
}

const long_name = "CIP_CAUSTIC_WASH_PASTEURIZER_HOLDING_TUBE_AND_TRANSFER_LINE"

test "a step's long name doesn't push its valves off the paper" {
  expect_printed_whole(proposal_for(long_name, "1", "V"))
}

test "nothing in the proposal is cut off, on the screen or on paper" {
  set_time_limit(120s)
  (name, number) = each(("Rinse", "100"), (long_name, "SOP14_STEP0010"), (long_name.repeat(3), "1"))
  tab = proposal_for(name, number, each("V", "MV-200", "AMW_CIP_MIXPROOF_"))
  parts = css(".report, .report :is(.sequence, .changes, hgroup, p, li, td, th, th *)")
  expect not tab.overflows_horizontally(parts)
  expect_printed_whole(tab)
  expect not tab.overflows_horizontally(parts)
}

// Clicks a valve on the third diagram, as the page labels it if it agrees with `choices`.
fn switch(tab: BrowserTab, plant: Plant, edit choices: List<State?>, valve: Int) {
  tab.click("Proposed {plant.valves[valve].tag}, {choices[valve]?.name else "not chosen"}")
  choices[valve] = if choices[valve] == State.open { State.closed } else { State.open }
}

// Makes a few choices at random, and returns what should then be proposed for each valve.
fn choose_at_random(
  tab: BrowserTab,
  edit rng: Rng,
  plant: Plant,
  steps: [(Side, Step)],
) -> List<State?> {
  var choices = List.filled_by(plant.valves.size, valve => {
    state = steps[0].1.states[valve]
    if steps.all(it => it.1.states[valve] == state) { some(state) } else { none }
  })

  for _ in 0..rng.below(4) {
    (side, step) = steps[rng.below(steps.size)]
    valve = rng.below(choices.size)
    match rng.below(3) {
      0 => switch(tab, plant, edit choices, valve)
      1 => {
        tab.click("{side.label} {plant.valves[valve].tag}, {step.states[valve].name}")
        choices[valve] = step.states[valve]
      }
      else => {
        tab.press(if side is :written { "w" } else { "p" })
        choices = step.states.map(state => some(state))
      }
    }
  }

  choices
}

// Settles the step that's showing, or leaves it out. It returns the states that were settled.
fn decide_at_random(
  tab: BrowserTab,
  edit rng: Rng,
  plant: Plant,
  steps: [(Side, Step)],
) -> List<State>? {
  var choices = choose_at_random(tab, edit rng, plant, steps)
  states = choices.map(choice => choice else State.closed)
  expect_drawn(tab, ".proposed", plant, states)
  can_settle = not choices.has(none) and spoiled(plant, wet_by(plant, states)).is_empty()
  expect tab.is_enabled("Settle step") == can_settle
  if steps.size == 1 and rng.chance(0.4) {
    tab.click("Leave out")
    return none
  }

  tab.press("s")
  expect (status(tab) == "Settled.") == can_settle
  if can_settle { return states }

  for valve, state in shut_down(plant) {
    while choices[valve] != state { switch(tab, plant, edit choices, valve) }
  }

  tab.click("Settle step")
  shut_down(plant)
}

// Adds a step and opens a few of its valves. It's settled if it can be, and is otherwise removed.
fn add_at_random(tab: BrowserTab, edit rng: Rng, plant: Plant) -> List<State>? {
  tab.click("Add a step")
  var choices = plant.valves.map(_ => some(State.closed))
  for _ in 0..rng.below(4) { switch(tab, plant, edit choices, rng.below(choices.size)) }
  states = choices.map(choice => choice else panic("every valve has a state"))
  is_safe = spoiled(plant, wet_by(plant, states)).is_empty()
  expect tab.is_enabled("Settle step") == is_safe
  tab.click(if is_safe { "Settle step" } else { "Remove step" })
  if is_safe { states } else { none }
}

test "whatever is chosen, the table, the download and the changes all give what was settled" {
  set_time_limit(5m)
  seed = each(100..116)
  var rng = random.new(seed)
  (documents, loaded) = some_study(edit rng)
  repeats = seed % 2 == 0
  (tab, plant) = (open_with(documents, repeats: repeats), loaded.plant)
  if seed >= 112 { pair_at_random(tab, edit rng) }
  tables = [(Side.written, loaded.written), (Side.programmed, loaded.programmed)]
  var settled = List<List<State>>()
  var added = 0
  for at in 0..tab.count(css(".step")) {
    row = at + added
    show(tab, row)
    steps =
      tables.filter_map(((side, all)) => listed(tab, row, side, all).map(step => (side, step)))
    if decide_at_random(tab, edit rng, plant, steps) is some(states) { settled.push(states) }
    if rng.chance(0.3) and add_at_random(tab, edit rng, plant) is some(states) {
      settled.push(states)
      added += 1
    }
  }

  tab.reload()
  held = residues(plant, settled, repeats)
  show(tab, tab.count(css(".step")) - 1)
  if status(tab) == "Settled." { expect_held(tab, ".proposed", plant, held[held.size - 1]) }
  tab.click("Proposal")
  expect tab.count(css(".sequence .state")) == settled.size * plant.valves.size
  for i, states in settled {
    for valve, state in states {
      cell = "tr[aria-rowindex='{i + 2}'] > :nth-child({valve + 4}) [aria-label={state.name}]"
      expect tab.count(css(cell)) == 1
    }
  }

  // It's offered just when the slow model finds no carry-over, and links to each step that has one.
  spoilt =
    positions(settled.size).filter(at => not at_risk(plant, settled[at], held[at]).is_empty())
  links = tab.texts(css(".carry-overs .link")).map(link => Text(link.cut_text(" (").0))
  expect links == spoilt.map(at => "Step {at + 1}")
  expect tab.is_enabled("Download CSV") == spoilt.is_empty()
  expect tab.is_enabled("Print") == spoilt.is_empty()
  if spoilt.is_empty() {
    tab.click("Download CSV")
    expect step_table.read(plant, tab.downloads()[0].text()).steps.map(it => it.states) == settled
  }

  for (side, steps) in tables {
    sentences = changes(tab, side.name)
    expect carried_out(plant, steps, sentences).map(step => step.states) == settled
  }
}

test "with every step left out, the proposal is neither ready nor a draft" {
  tab = open_with(tables("Step,Name,Open\n1,Warm up,{warm}", "Step,Name,Open\n10,HEAT,V1 V3 V12"))
  for row in [0, 1] { decide(tab, row, "Leave out") }
  tab.click("Proposal")
  expect tab.is_visible("Every step has been left out.") and tab.count(css(".standing")) == 0
  expect tab.is_disabled("Print") and tab.is_disabled("Download CSV")
  expect changes(tab, "written") == ["Remove step 1, Warm up."]
  expect changes(tab, "programmed") == ["Remove step 10, HEAT."]
}

test "a matching step is on the record if it has a reason" {
  tab = open_with(
    tables(
      "Step,Name,Open\n1,Standby,V12\n2,Warm up,{warm}",
      "Step,Name,Open\n10,IDLE,V12\n20,HEAT,{warm}",
    )
  )

  decide(tab, 0, "Settle step", reason: "Checked")
  tab.click("Proposal")
  expect tab.texts(css(".entry :is(h4, strong, blockquote)"))
    == ["Standby", "Settled as written and programmed.", "Checked"]
  expect tab.texts(css(".changes p")) == ["None so far.", "None so far."]
}
