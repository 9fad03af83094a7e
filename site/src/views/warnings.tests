// Follows each kind of warning from the files to the record.
import json
import random { Rng }
import test_tabs { css, open_tab }
import ../files/step_table
import ../files/study
import ../rules/plant { positions }
import ../work { Work }
import ./wording
import ./clicks { decide, show }
import ./helpers { cautions, marks, open_with, status, tables }
import ./stored { open_stored }

with test_tabs

const pulse = "Step,Open,Notes\n1,V1 V2 V4 V5 V6,V7 (pulse)"
const no_pulse = "Step,Open\n1,V1 V2 V4 V5 V6"
const pulse_warning = "The Notes column names V7, which this step leaves closed: “V7 (pulse)”."

test "a closed valve that's named in the notes is a warning, and stays closed" {
  tab = open_with(tables(pulse, no_pulse))
  expect marks(tab, 0) == ["Same", "Warning"] and tab.is_disabled("No matching steps to settle")
  expect cautions(tab, "written") == [pulse_warning] and cautions(tab, "programmed") == []
  tab.click("Settle step")
  tab.click("Load files")
  expect tab.texts(css(".reading .caution")) == ["Warning in step 1: {pulse_warning}"]
  tab.click("Proposal")
  expect tab.texts(css(".entry mark")) == ["Warning, as written: {pulse_warning}"]
  tab.click("Download CSV")
  states =
    step_table.read(study.read(study.sample).plant, tab.downloads()[0].text()).steps[0].states
  expect positions(15).filter(valve => states[valve] is :open).map(at => at + 1) == [1, 2, 4, 5, 6]
}

test "a Pulsed column may name several valves, in either case" {
  tab = open_with(
    tables("Step,Open,Pulsed\n1,V1 V2 V4 V5 V12,v6 and V7 (5 s)", "Step,Open\n1,V1 V2 V4 V5 V12")
  )
  expect tab.texts(css(".step .verdict")) == ["Same"]
  expect cautions(tab, "written")
    == ["The Pulsed column names V6 and V7, which this step leaves closed: “v6 and V7 (5 s)”."]
}

test "a note may name an open valve, or something that only starts like a closed one" {
  tab = open_with(
    tables(
      "Step,Open,Notes\n1,V1 V2 V4 V5 V12,Open V12 slowly as in form V70",
      "Step,Open\n1,V1 V2 V4 V5 V12",
    )
  )
  expect tab.count(css(".caution")) == 0 and tab.is_enabled("Settle 1 matching step")
}

const silo_warning = "Cleaning fluid from Caustic tank could reach Raw silo through V9, V10 and V1."
const silo_wash = "Step,Open\n1,V12\n2,V1 V3 V9 V10 V12"

test "a matching step that could wash into the silo has to be settled by itself" {
  tab = open_with(tables(silo_wash, silo_wash))
  expect marks(tab, 0) == ["Same"] and marks(tab, 1) == ["Same", "Warning"]
  tab.click("Settle 1 matching step")
  expect tab.texts(css(".step:has(.settled) [data-side=written] b")) == ["1"]
  decide(tab, 1, "Settle step")
  expect status(tab) == "Settled." and marks(tab, 1) == ["Same", "Warning"]
  tab.click("Proposal")
  expect tab.texts(css(".entry mark")) == ["Warning: {silo_warning}"]
}

test "one table's warning is marked, and is on the record though it wasn't followed" {
  (programmed, clicks) = each<(Str, List<Text>)>(
    ("Step,Open\n1,V12\n2,V3 V9 V10 V12", ["Use programmed", "Settle step"]),
    ("Step,Open\n1,V12", ["Leave out"]),
  )

  tab = open_with(tables(silo_wash, programmed))
  expect marks(tab, 1)[1..] == ["Warning"]
  for label in clicks { tab.click(label) }
  tab.click("Proposal")
  expect tab.texts(css(".entry mark")) == ["Warning, as written: {silo_warning}"]
}

// What was saved of a settled step before the page read its notes.
const settled_earlier = `
  [{"pair": {
    "written": {"number": "1", "name": "Step 1", "states": STATES},
    "programmed": {"number": "1", "name": "Step 1", "states": STATES}
  }, "choices": STATES, "status": "settled", "note": ""}]
  `

test "a step that's already settled stays so, and its warning goes on the record" {
  states = json.encode(study.read(tables(pulse, no_pulse)).written[0].states)
  rulings = settled_earlier.replace("STATES", states)
  saved = json.encode(Work { documents: tables(pulse, no_pulse) })
  tab = open_stored(saved.replace(`"rulings":[]`, `"rulings":` + rulings))
  expect status(tab) == "Settled." and marks(tab, 0) == ["Same", "Warning"]
  tab.click("Proposal")
  expect tab.texts(css(".entry mark")) == ["Warning, as written: {pulse_warning}"]
}

test "the sample has no warnings but its carry-overs" {
  tab = open_tab("/")
  for row in 0..11 {
    show(tab, row)
    expect tab.texts(css(".caution")).all(it => it.contains("It waited in"))
    expect marks(tab, row).has("Warning") == (row is 2 | 3)
  }
}

fn one_of(edit rng: Rng, words: [Str]) -> Text { words[rng.below(words.size)] }

// A note, and the numbers of the valves that it names. Its other words only look like tags.
fn some_note(edit rng: Rng) -> (Text, List<Int>) {
  var note = "", named = List<Int>()
  for _ in 0..rng.below(4) {
    number = rng.between(1, 15)
    tag = "{one_of(edit rng, ["V", "v"])}{number}"
    if rng.chance(0.6) {
      note.add(tag)
      named.push(number)
    } else {
      note.add(one_of(edit rng, ["X{tag}", "{tag}00", "{tag}b", "ā{tag}", "{number}", "slowly"]))
    }

    note.add(one_of(edit rng, [" ", ", ", ". ", "/", "-", "–", "+", "_", " (", "” ", "\u{a0}"]))
  }

  (if note.is_empty() { "" } else { "{note}5 s" }, named)
}

// Two steps, in either form, with unused columns on both sides. Each step has its warnings.
fn some_noted_table(edit rng: Rng) -> (Text, List<List<Text>>) {
  (is_listed, numbers) = (rng.chance(0.5), List.filled_by(15, i => i + 1))
  titles = if is_listed { "Open" } else { numbers.map(number => "V{number}").join(",") }
  var text = "Notes,Step,Name,{titles},,Pulsed", warnings = List<List<Text>>()
  for step in 1..=2 {
    // Neither the silo nor the product tank is opened, so the notes are the only warnings.
    open = rng.sample([2, 3, 4, 6, 7, 8, 9, 10, 11, 12, 13, 14, 15], 5)
    states = if is_listed {
      open.map(number => "V{number}").join(" ")
    } else {
      numbers.map(number => if open.has(number) { "1" } else { "0" }).join(",")
    }

    var cells = List<Text>(), expected = List<Text>()
    for column in [
      "The Notes column",
      "Column {if is_listed { 5 } else { 19 }}",
      "The Pulsed column",
    ] {
      (note, named) = some_note(edit rng)
      closed = numbers.filter(it => named.has(it) and not open.has(it)).map(it => "V{it}")
      if not closed.is_empty() {
        expected.push(
          "{column} names {wording.listed(closed)}, which this step leaves closed: “{note}”."
        )
      }

      cells.push("\"{note}\"")
    }

    text.add("\n{cells[0]},{step},Check V1,{states},{cells[1]},{cells[2]}")
    warnings.push(expected.map(it => it.replace("\u{a0}", " ")))
  }

  (text, warnings)
}

test "each closed valve in an unused column, and no other, is on all three screens" {
  set_time_limit(120s)
  var rng = random.new(each(0..8))
  (written, programmed) = (some_noted_table(edit rng), some_noted_table(edit rng))
  tab = open_with(tables(written.0, programmed.0))
  var on_record = List<Text>()
  for row in 0..tab.count(css(".step")) {
    show(tab, row)
    for (side, warnings) in [("written", written.1), ("programmed", programmed.1)] {
      number = tab.texts(css("#row-{row} [data-side={side}] b")).first()?.to_int() else continue
      expect cautions(tab, side) == warnings[number - 1]
      on_record.extend(warnings[number - 1].map(it => "Warning, as {side}: {it}"))
    }

    tab.press("w")
    tab.click(
      if tab.is_visible("Leave out") and rng.chance(0.5) { "Leave out" } else { "Settle step" }
    )
  }

  tab.click("Proposal")
  expect tab.texts(css(".entry mark")) == on_record
  tab.click("Load files")
  for (title, warnings) in [
    ("Written procedure", written.1),
    ("Controller program", programmed.1),
  ] {
    expect tab.texts(css("[aria-label='{title}'] .caution"))
      == [1, 2].flat_map(step => warnings[step - 1].map(it => "Warning in step {step}: {it}"))
  }
}
