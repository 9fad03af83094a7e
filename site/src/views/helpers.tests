import random { Rng }
import test_tabs { BrowserTab, css }
import ../files/study { Document, Documents }
import ../rules/helpers { Residue, soaked }
import ../rules/pair { Side }
import ../rules/plant { Fluid, Plant, State, Step, positions }
import ../work { Work }
import ./clicks { decide, show }
import ./stored { open_work }

pub fn open_with(documents: Documents, repeats: Bool = true) -> BrowserTab {
  open_work(Work { documents, repeats })
}

// Two tables of one's own, on the sample's diagram.
pub fn tables(written: Str, programmed: Str) -> Documents {
  Documents {
    ..study.sample,
    written: Document { name: "Written", text: written },
    programmed: Document { name: "Programmed", text: programmed },
  }
}

// The valves that are open in four steps on the sample's diagram.
pub const caustic = "V2 V4 V9 V10 V12 V14"
pub const rinse = "V4 V8 V10 V12 V14"
pub const warm = "V1 V2 V3 V12"
pub const forward = "V1 V2 V4 V5 V12"

// A table whose steps open these valves, and are numbered from 1.
pub fn numbered(steps: [Text]) -> Text {
  "Step,Open\n" + List.filled_by(steps.size, i => "{i + 1},{steps[i]}").join("\n")
}

pub fn both_with(steps: [Text]) -> Documents { tables(numbered(steps), numbered(steps)) }

// The controller leaves the hot water off in the warm-up, so the page doesn't pair 2 with 20.
pub const slipped_written = "Step,Name,Open\n1,Standby,V12\n2,Warm up,{warm}\n3,Forward,{forward}"
pub const slipped_programmed = "Step,Name,Open\n10,IDLE,V12\n20,HEAT,V1 V3 V12\n30,FWD,{forward}"

pub fn slipped() -> BrowserTab { open_with(tables(slipped_written, slipped_programmed)) }

// Its rows as the page finds them, and once 2 has been paired with 20.
pub const four_rows: List<Text> = ["1/10", "2/-", "-/20", "3/30"]
pub const three_rows: List<Text> = ["1/10", "2/20", "3/30"]

// A valve is wrong in each programmed step, so all four steps are unpaired.
pub fn two_slips() -> BrowserTab {
  open_with(
    tables(
      "Step,Name,Open\n1,Warm up,V1 V2 V3 V12\n2,Rinse,V4 V8 V10 V12 V14",
      "Step,Name,Open\n10,HEAT,V1 V3 V12\n20,RINSE,V4 V10 V12 V14",
    )
  )
}

// Each row of the list by its steps' numbers, such as "2/20" or "2/-", or an added step's name.
pub fn rows(tab: BrowserTab) -> List<Text> {
  List.filled_by(tab.count(css(".step")), row => {
    tab.texts(css("#row-{row} .own")).first()
      else Side.all
        .map(side => tab.texts(css("#row-{row} [data-side={side.name}] b")).first() else "-")
        .join("/")
  })
}

pub fn outcomes(tab: BrowserTab) -> List<Text> {
  List.filled_by(
    tab.count(css(".step")),
    row => tab.texts(css("#row-{row} .outcome")).first() else "Open",
  )
}

// The partners that "Pair with…" lets her pick for the row.
pub fn offered(tab: BrowserTab, row: Int) -> List<Text> {
  decide(tab, row, "Pair with…")
  found = tab.texts(css("[role=menuitem]:enabled"))
  tab.press("escape")
  found
}

pub fn marks(tab: BrowserTab, row: Int) -> List<Text> { tab.texts(css("#row-{row} .marks > *")) }

// The rows of the list that have this mark.
pub fn rows_marked(tab: BrowserTab, mark: Str) -> List<Size> {
  positions(Size(tab.count(css(".step")))).filter(row => marks(tab, row).has(mark))
}

// Whether the proposal that's showing is "Ready" or a "Draft". Its buttons have to agree.
pub fn standing(tab: BrowserTab) -> Text {
  is_ready = tab.has_text(css(".report"), "Ready for formal review")
  expect tab.is_enabled("Print") == is_ready and tab.is_enabled("Download CSV") == is_ready
  expect tab.has_text(css(".report"), "Draft, with") != is_ready
  if is_ready { "Ready" } else { "Draft" }
}

pub fn changes(tab: BrowserTab, side: Str) -> List<Text> {
  tab.texts(css(".changes[data-side={side}] li"))
}

pub fn cautions(tab: BrowserTab, side: Str) -> List<Text> {
  tab.texts(css(".sheet[data-side={side}] .caution"))
}

pub fn status(tab: BrowserTab) -> Text { tab.texts(css(".decision [role=status]")).join("") }

// Settles the sample as an engineer might, taking from each table and once from neither. The
// last rinse is then sent through the bypass too, which would otherwise keep its caustic.
pub fn finish_sample(tab: BrowserTab) {
  tab.click("Settle 3 matching steps")
  show(tab, 0)
  for clicks in [
    "Use programmed, Settle step",
    "Use written, Settle step",
    "Set V6 closed, Set V7 closed, Settle step",
    "Leave out",
    "Use written, Settle step",
    "Use written, Settle step",
    "Settle step",
    "Use programmed, Settle step",
  ] {
    for label in clicks.split_text(", ") { tab.click(label) }
    tab.click(css(".decision .primary"))
  }

  rinse_the_bypass(tab)
}

// It starts and ends on the proposal.
pub fn rinse_the_bypass(tab: BrowserTab) {
  tab.click(css(".sequence .link", text: "Final rinse"))
  for label in ["Proposed V6, closed", "Proposed V7, closed", "Settle step", "Proposal"] {
    tab.click(label)
  }
}

// Unpairs most of the pairs, and then takes whatever "Pair with…" offers to a few of the steps.
pub fn pair_at_random(tab: BrowserTab, edit rng: Rng) {
  for row in reverse 0..tab.count(css(".step")) {
    show(tab, row)
    if tab.is_visible("Not the same step? Unpair") and rng.chance(0.8) {
      tab.click("Not the same step? Unpair")
    }
  }

  for _ in 0..5 {
    show(tab, rng.below(tab.count(css(".step"))))
    if not tab.is_visible("Pair with…") or tab.is_disabled("Pair with…") { continue }
    tab.click("Pair with…")
    offered = tab.texts(css("[role=menuitem]:enabled"))
    if offered.is_empty() {
      tab.press("escape")
    } else {
      tab.click(css("[role=menuitem]", text: offered[rng.below(offered.size)]))
    }
  }

  // Those may all have been the page's own pairs.
  if rows_marked(tab, "Paired by hand").is_empty() { pair_at_random(tab, edit rng) }
}

// For each vessel, the pipes that its liquid could reach, and as what.
pub type Wet = List<Set<(Size, Fluid)>>

pub fn wet_by(plant: Plant, states: [State]) -> Wet {
  plant.vessels.map(vessel => soaked(plant, states, vessel))
}

pub fn spoiled(plant: Plant, wet: Wet) -> List<Text> {
  finished = plant.vessels.filter(vessel => vessel.role is :product | :filler)
  finished
    .filter(
      vessel => wet.any(it => it.has((vessel.pipe, :raw)) or it.has((vessel.pipe, :cleaning)))
    )
    .map(vessel => vessel.name)
}

// The pipes in which `selector` matches something, if `*` stands for the pipe's name.
pub fn pipes_matching(tab: BrowserTab, plant: Plant, selector: Str) -> List<Size> {
  positions(plant.pipes.size)
    .filter(pipe => tab.count(css(selector.replace("*", plant.pipes[pipe].name))) > 0)
}

// The diagram in `sheet` has these valves open, and its colors and alarms follow from them.
pub fn expect_drawn(tab: BrowserTab, sheet: Str, plant: Plant, states: [State]) {
  wet = wet_by(plant, states)
  open = positions(states.size).filter(valve => states[valve] is :open)
  expect tab.texts(css("{sheet} .valve:not(:has(.closed, .unchosen)) .tag"))
    == open.map(valve => plant.valves[valve].tag)
  heaters = positions(states.size).filter(valve => plant.valves[valve].kind is :pasteurizer)
  expect tab.texts(css("{sheet} .pasteurizer")) == heaters.map(valve => {
    Text(if states[valve] is :open { "Hot pasteurizer" } else { "Cold pasteurizer" })
  })

  for fluid in Fluid.all {
    expect pipes_matching(tab, plant, "{sheet} [data-name='*'] .liquid[data-fluid={fluid.name}]")
      == positions(plant.pipes.size).filter(pipe => wet.any(it => it.has((pipe, fluid))))
  }

  is_safe = spoiled(plant, wet).is_empty()
  expect tab.texts(css("{sheet} .at-risk")) == spoiled(plant, wet)
  expect (tab.count(css("{sheet} .leak")) == 0) == is_safe
  expect (tab.count(css("{sheet} .alarm")) == 0) == is_safe
}

// The diagram in `sheet` marks just these leftovers.
pub fn expect_held(tab: BrowserTab, sheet: Str, plant: Plant, held: Residue) {
  for fluid in Fluid.all {
    expect pipes_matching(tab, plant, "{sheet} [data-name='*'] .leftover[data-held={fluid.name}]")
      == positions(plant.pipes.size).filter(pipe => held.has((pipe, fluid)))
  }
}

// The step whose number the list shows in this row.
pub fn listed(tab: BrowserTab, row: Int, side: Side, steps: [Step]) -> Step? {
  number = try tab.texts(css("#row-{row} [data-side={side.name}] b")).first()
  steps.first_where(step => step.number == number) else panic("the list has a made-up step")
}

// Does to a table just what each sentence says, as someone would who had only the printed list.
pub fn carried_out(plant: Plant, original: [Step], list: [Text]) -> List<Step> {
  var steps: List<Step> = original, newest: Size = 0
  for sentence in list {
    words = sentence.replace(",", "").replace(";", "").replace(".", "").words().list()
    named = steps.find_where(step => step.number == words[2])
    match words[..2] {
      ["Remove", "step"] => _ = steps.remove(named else panic("no such step"))
      ["In", "step"] => set_valves(plant, edit steps[named else panic("no such step")], words)
      else => {
        newest = match words[..2] {
          ["At", "the"] => 0
          ["After", "step"] => (named else panic("no such step")) + 1
          ["After", "the"] => newest + 1
          else => panic("an unknown instruction")
        }

        steps.insert(newest, Step {
          number: "new",
          name: "",
          states: plant.valves.map(_ => State.closed),
        })

        set_valves(plant, edit steps[newest], words)
      }
    }
  }

  steps
}

// A tag is to be opened, unless "close" is the last verb before it.
fn set_valves(plant: Plant, edit step: Step, words: [Str]) {
  var state = State.open
  for word in words {
    if word == "open" { state = :open }
    if word == "close" { state = :closed }
    if plant.valves.find_where(it => it.tag == word) is some(valve) { step.states[valve] = state }
  }
}
