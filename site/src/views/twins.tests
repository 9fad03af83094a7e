// Sets what the page shows beside a slow model of the flow, on generated plants and tables.
import random
import test_tabs { BrowserTab, css }
import ../files/helpers as made_up { some_study }
import ../rules/helpers as plants { Residue, at_risk, residues, washed_out }
import ../rules/plant { Fluid, Plant, positions }
import ./clicks { show }
import ./helpers {
  Wet, expect_drawn, expect_held, listed, open_with, pipes_matching, spoiled, wet_by,
}

with test_tabs

fn pipes_only_in(plant: Plant, ours: Wet, theirs: Wet) -> List<Size> {
  positions(plant.pipes.size).filter(pipe => positions(ours.size).any(vessel => {
    Fluid.all.any(
      fluid => ours[vessel].has((pipe, fluid)) and not theirs[vessel].has((pipe, fluid))
    )
  }))
}

fn badge_for(plant: Plant, written: Step?, programmed: Step?) -> Text {
  wets = [written, programmed].filter_map(step => step.map(it => wet_by(plant, it.states)))
  if wets.any(wet => not spoiled(plant, wet).is_empty()) { return "Dangerous" }
  if written is none { return "Only programmed" }
  if programmed is none { return "Only written" }
  if written?.states == programmed?.states { return "Same" }
  is_alike = positions(plant.vessels.size).all(vessel => wets[0][vessel].same_as(wets[1][vessel]))
  if not is_alike { return "Flow differs" }
  for i, valve in plant.valves {
    is_wet = wets[0].any(wet => wet.keys().any(it => it.0 == valve.inlet or it.0 == valve.outlet))
    if valve.kind is :pasteurizer
        and is_wet
        and written?.states.get(i) != programmed?.states.get(i) {
      return "Heat differs"
    }
  }

  cleared = [written, programmed].filter_map(step => step.map(it => washed_out(plant, it.states)))
  if cleared[0] == cleared[1] { "Harmless" } else { "Flow differs" }
}

fn wets_a_silo(plant: Plant, step: Step?) -> Bool {
  wet = wet_by(plant, step?.states else return false)
  plant.vessels.any(silo => silo.role is :raw and wet.any(it => it.has((silo.pipe, :cleaning))))
}

fn held_at(plant: Plant, table: [Step], step: Step?) -> Residue {
  at = table.find(step else return Residue()) else panic("the step is in its table")
  residues(plant, table.map(it => it.states), true)[at]
}

fn has_carry_over(plant: Plant, table: [Step], step: Step?) -> Bool {
  not at_risk(plant, step?.states else return false, held_at(plant, table, step)).is_empty()
}

fn expect_twin(tab: BrowserTab, side: Side, plant: Plant, step: Step?, other: Step?) {
  sheet = ".sheet[data-side={side.name}]"
  states = step?.states else {
    expect tab.count(css("{sheet} .diagram")) == 0
    return
  }

  expect_drawn(tab, sheet, plant, states)
  (ours, theirs) = (wet_by(plant, states), wet_by(plant, other?.states else states))
  marked = if ours == theirs and badge_for(plant, step, other) == "Flow differs" {
    extra = washed_out(plant, states).difference(washed_out(plant, other?.states else states))
    Set.of(extra.map(spot => spot.0)).keys().sorted()
  } else {
    pipes_only_in(plant, ours, theirs)
  }

  expect pipes_matching(tab, plant, "{sheet} .highlight[data-name='*']")
    == if spoiled(plant, ours).is_empty() { marked } else { [] }
}

// A page is slow to read back, so these are the same few comparisons on every run.
const study_count = 24

test "each badge, color and highlight follows from its own step's flow" {
  set_time_limit(120s)
  seed = each(0..study_count + 4)
  var rng = random.new(seed)
  (documents, study) = some_study(edit rng)
  (tab, plant) = (open_with(documents), study.plant)
  if seed >= study_count { helpers.pair_at_random(tab, edit rng) }
  badges = tab.texts(css(".step .verdict"))
  for row, badge in badges {
    show(tab, row)
    written = listed(tab, row, :written, study.written)
    programmed = listed(tab, row, :programmed, study.programmed)
    expect badge == badge_for(plant, written, programmed)
    expect tab.has_text(css("#row-{row}"), "Warning")
      == (wets_a_silo(plant, written)
        or wets_a_silo(plant, programmed)
        or has_carry_over(plant, study.written, written)
        or has_carry_over(plant, study.programmed, programmed))
    expect tab.texts(css(".bench .verdict")) == [badge]
    expect tab.has_text(css(".summary"), "exactly the same pipes") == (badge == "Harmless")
    expect_twin(tab, :written, plant, written, programmed)
    expect_twin(tab, :programmed, plant, programmed, written)
    expect_held(tab, "[data-side=written]", plant, held_at(plant, study.written, written))
    expect_held(tab, "[data-side=programmed]", plant, held_at(plant, study.programmed, programmed))
  }
}

test "those comparisons have every kind of badge, several times over" {
  badges = positions(study_count).flat_map(seed => {
    var rng = random.new(seed)
    study = some_study(edit rng).1
    pairing.pair_steps(study.plant, study.written, study.programmed)
      .map(pair => badge_for(study.plant, pair.written, pair.programmed))
  })

  for badge in [
    "Dangerous", "Flow differs", "Heat differs", "Harmless", "Same", "Only written",
    "Only programmed",
  ] {
    expect badges.count(it => it == badge) >= 5
  }
}
