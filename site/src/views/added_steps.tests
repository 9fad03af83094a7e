// Adds steps on the page, and follows them through pairing and loading into the proposal.
import json
import test_tabs { BrowserTab, css, open_tab }
import ../files/helpers as made_up { with_tags_swapped }
import ../files/step_table
import ../files/study
import ./clicks { add_after, add_settled, decide, load, pair, show, start_over, unpair }
import ./helpers {
  both_with, caustic, changes, forward, four_rows, marks, numbered, offered, open_with, outcomes,
  rinse, rows, rows_marked, slipped, standing, status, tables, two_slips, warm,
}
import ./stored { reload_with, stored_work, tamper }

with test_tabs

// Each row by its first name, which for a table's step starts with its number.
fn first_names(tab: BrowserTab) -> List<Text> { tab.texts(css(".step > :first-child")) }

// A wash and then milk, both settled, with a rinse added and settled between them.
fn rinsed() -> BrowserTab {
  tab = open_with(both_with([caustic, forward]), repeats: false)
  tab.click("Settle 1 matching step")
  decide(tab, 1, "Settle step")
  add_settled(tab, 0, "Rinse", open: rinse)
  tab
}

test "a new step is open, marked, and has every valve closed" {
  tab = open_with(both_with([warm, forward]))
  tab.click("Add a step")
  expect first_names(tab) == ["1 Step 1", "Added step", "2 Step 2"] and marks(tab, 1) == ["Added"]
  expect tab.texts(css("h2")) == ["Added step"] and tab.is_focused("Step name")
  expect tab.count(css(".proposed .valve .closed")) == 15 and not tab.is_visible("Leave out")
  tab.click("Settle 2 matching steps")
  expect status(tab) == "Ready to settle." and tab.is_visible("2 of 3 steps decided")
  tab.click("Proposal")
  expect standing(tab) == "Draft" and tab.count(css(".changes li")) == 0
}

test "an added rinse cures a carry-over, and is in the sequence, the changes and the record" {
  set_time_limit(120s)
  tab = rinsed()
  if each(false, true) { tab.click("Sequence repeats") }
  if each(false, true) { tab.reload() }
  expect rows_marked(tab, "Carry-over") == [] and rows_marked(tab, "Warning") == [2]
  tab.click("Proposal")
  expect standing(tab) == "Ready"
  expect tab.texts(css("tr[aria-rowindex='3'] > *"))[..3] == ["2", "Rinse", "Added"]
  tab.click("Download CSV")
  wanted = study.read(both_with([caustic, rinse, forward]))
  steps = step_table.read(wanted.plant, tab.downloads()[0].text()).steps
  expect steps.map(step => step.states) == wanted.written.map(step => step.states)
  expect steps.map(step => step.name) == ["Step 1", "Rinse", "Step 2"]
  for side in ["written", "programmed"] {
    expect changes(tab, side)
      == ["After step 1, add Rinse, with only V4, V8, V10, V12 and V14 open."]
  }

  expect tab.texts(css(".record > :first-child :is(h4, .verdict, strong)"))
    == ["Rinse", "Added", "Settled with only V4, V8, V10, V12 and V14 open."]
  expect tab.texts(css(".entry mark")).map(it => Text(it.cut(':').0))
    == ["Warning, as written", "Warning, as programmed"]
}

test "a rinse with no drain cures nothing, and one that's open to the tank can't be settled" {
  tab = rinsed()
  tab.click("Set V14 closed")
  expect status(tab) == "Ready to settle." and rows_marked(tab, "Carry-over") == [2]
  expect tab.texts(css("#row-2 .outcome")) == ["Settled"]
  tab.click("Set V5 open")
  tab.press("s")
  expect status(tab) == "This can't be settled while a dangerous path is open."
}

test "an added step that's dangerous, but marked as settled in storage, is open" {
  tab = rinsed()
  tab.click("Set V5 open")
  tamper(tab, `"is_settled":false`, `"is_settled":true`)
  expect tab.is_disabled("Settle step")
}

test "a step goes straight after any row, and removing one leaves the others" {
  tab = open_with(tables(numbered([warm, caustic]), numbered([warm])))
  tab.click("Leave out")
  for (row, name) in [(1, "Last"), (0, "B"), (0, "A"), (2, "C")] { add_after(tab, row, name) }
  tab.reload()
  expect first_names(tab) == ["1 Step 1", "A", "B", "C", "2 Step 2", "Last"]
  show(tab, 2)
  tab.double_click("Remove step")
  expect first_names(tab) == ["1 Step 1", "A", "C", "2 Step 2", "Last"]
    and tab.texts(css("h2")) == ["A"]
}

test "Undo covers adding, naming and removing, and shows where it happened" {
  tab = open_with(both_with([warm, forward]))
  add_after(tab, 0, "Rinse")
  tab.type("Reason", "Missed")
  for label in ["Remove step", "Undo"] { tab.click(label) }
  expect tab.value("Step name") == "Rinse" and tab.value("Reason") == "Missed"
  tab.click("Undo")
  expect tab.value("Step name") == "Rinse" and tab.value("Reason") == ""
  tab.click("Undo")
  show(tab, 0)
  tab.click("Undo")
  expect first_names(tab).size == 2
    and tab.texts(css("h2")) == ["Step 2"]
    and tab.is_disabled("Undo")
  tab.click("Redo")
  expect tab.texts(css("h2")) == ["Added step"]
  start_over(tab)
  expect first_names(tab).size == 2
}

test "an added step follows both halves of its row, and then the pair again" {
  tab = open_with(both_with([warm, forward]))
  add_after(tab, 0, "Both")
  unpair(tab, 0)
  add_after(tab, 0, "Half")
  expect first_names(tab) == ["1 Step 1", "Half", "No step", "Both", "2 Step 2"]
  decide(tab, 2, "Pair these steps again")
  expect first_names(tab) == ["1 Step 1", "Half", "Both", "2 Step 2"]
  tab.click("Not the same step? Unpair")
  expect first_names(tab) == ["1 Step 1", "Half", "No step", "Both", "2 Step 2"]
}

test "the rows after an added step keep their own verdicts and warnings" {
  tab = open_tab("/")
  before = tab.texts(css(".step :is(.verdict, .warning-mark)"))
  add_after(tab, 0, "Idle")
  expect tab.texts(css(".step :is(.verdict, .warning-mark)"))
    == before[..1] + ["Added"] + before[1..]
}

test "fifty steps can be added in all" {
  set_time_limit(120s)
  tab = open_with(both_with([warm]))
  for _ in 0..50 { tab.click("Add a step") }
  expect first_names(tab).size == 51 and tab.is_disabled("No more than 50 can be added")
  tab.click("Remove step")
  expect tab.is_enabled("Add a step")
}

test "two tabs can each add a step" {
  first = open_with(both_with([warm, forward]))
  second = open_tab("/")
  add_after(first, 1, "Mine")
  test_tabs.wait(1s)
  add_after(second, 0, "Yours")
  test_tabs.wait(1s)
  expect first_names(first) == ["1 Step 1", "Yours", "2 Step 2", "Mine"]
    and first_names(second) == first_names(first)
}

test "an added step follows its row through new tables, even as each renumbers it in turn" {
  tab = open_with(both_with([caustic, forward]))
  add_settled(tab, 0, "Rinse")
  for title in ["Written procedure", "Controller program"] {
    load(tab, title, numbered([warm, caustic, forward]))
    expect first_names(tab) == ["1 Step 1", "2 Step 2", "Rinse", "3 Step 3"]
    expect tab.texts(css("#row-2 .outcome")) == ["Settled"]
  }
}

test "if its row is gone it goes too, but only on a yes, and it doesn't come back with the row" {
  tab = open_with(tables(numbered([warm, caustic]), numbered([warm])))
  add_after(tab, 1, "Rinse")
  add_after(tab, 0, "Stays")
  load(tab, "Written procedure", numbered([warm]))
  expect tab.is_visible("Lose your work on 1 step?")
  expect tab.has_text(css("dialog"), "so this removes Rinse.")
  tab.press("escape")
  tab.click("Compare")
  expect first_names(tab) == ["1 Step 1", "Stays", "2 Step 2", "Rinse"]
  for label in ["Load files Edited", "Compare these", "Load anyway"] { tab.click(label) }
  expect first_names(tab) == ["1 Step 1", "Stays"]
  load(tab, "Written procedure", numbered([warm, caustic]))
  expect first_names(tab) == ["1 Step 1", "Stays", "2 Step 2"]
  for _ in 0..2 { tab.click("Undo") }
  expect first_names(tab) == ["1 Step 1", "Stays", "2 Step 2", "Rinse"]
}

test "a changed diagram opens an added step, and other valves remove it, but only on a yes" {
  sample = study.sample.diagram.text
  (text, left) = each<(Text, List<Text>)>(
    (sample.replace("Silo outlet", "Silo"), ["1 Step 1", "Idle"]),
    (with_tags_swapped(), ["1 Step 1"]),
  )

  tab = open_with(both_with([warm]))
  add_settled(tab, 0, "Idle")
  load(tab, "Pipe diagram", text)
  expect tab.is_visible("Lose your work on 1 step?")
  expect tab.has_text(css("dialog"), "removes Idle") == (left.size == 1)
  tab.click("Load anyway")
  expect first_names(tab) == left and tab.count(css(".outcome")) == 0
}

test "Start over clears an added step, even if loading has left no other work" {
  tab = open_with(both_with([warm]))
  add_after(tab, 0, "Idle")
  load(tab, "Controller program", numbered([forward]))
  start_over(tab)
  expect not first_names(tab).has("Idle")
}

test "a step that was added after either half follows the pair, and Undo puts it back" {
  tab = slipped()
  half = each(1, 2)
  decide(tab, half, "Add a step")
  expect not tab.is_visible("Pair with…") and offered(tab, 1) == ["20 HEAT"]
  pair(tab, 1, "20 HEAT")
  expect rows(tab) == ["1/10", "2/20", "Added step", "3/30"]
  tab.click("Undo")
  expect rows(tab) == four_rows[..=half] + ["Added step"] + four_rows[half + 1..]
  tab.click("Redo")
  expect rows(tab) == ["1/10", "2/20", "Added step", "3/30"]
    and rows_marked(tab, "Paired by hand") == [1]
  start_over(tab)
  expect rows(tab) == four_rows
}

// Both written steps are settled, and both programmed ones are left out.
fn as_written() -> BrowserTab {
  tab = two_slips()
  for row, label in ["Settle step", "Settle step", "Leave out", "Leave out"] {
    decide(tab, row, label)
  }

  tab
}

// The proposal's standing, and then the names of its steps.
fn proposed(tab: BrowserTab) -> List<Text> {
  tab.click("Proposal")
  found = [standing(tab)] + tab.texts(css(".sequence tbody .link"))
  tab.click("Compare")
  found
}

test "a step that's added after an unpaired one follows its pair, and goes back with its decision" {
  set_time_limit(120s)
  tab = as_written()
  add_settled(tab, 0, "Forward", open: forward)
  pair(tab, 0, "10 HEAT")
  expect rows(tab) == ["1/10", "Forward", "2/-", "-/20"]
  if each(false, true) {
    for label in ["Reopen", "Settle step"] { decide(tab, 1, label) }
  }

  tab.reload()
  unpair(tab, 0)
  expect rows(tab) == ["1/-", "Forward", "2/-", "-/10", "-/20"]
    and tab.is_visible("5 of 5 steps decided")
  expect proposed(tab) == ["Ready", "Warm up", "Forward", "Rinse"]
}

test "it does so if it was added before ties were saved, and after loading another step" {
  set_time_limit(120s)
  tab = as_written()
  add_settled(tab, 0, "Forward", open: forward)
  var kept = stored_work(tab)
  kept.additions[0].tie = :pair
  older = json.encode(kept).replace(`,"tie":"pair"`, "")
  expect not older.contains(`"tie"`)
  reload_with(tab, older)
  pair(tab, 0, "10 HEAT")
  load(tab, "Controller program", "Step,Name,Open\n10,HEAT,V1 V3 V12\n30,IDLE,V12")
  expect tab.is_visible("Lose your work on 1 step?")
  tab.click("Load anyway")
  unpair(tab, 0)
  expect rows(tab)[..3] == ["1/-", "Forward", "2/-"] and outcomes(tab)[1] == "Settled"
}

test "one that's added after a pair opens again if unpairing takes it past another step" {
  set_time_limit(120s)
  tab = as_written()
  pair(tab, 0, "10 HEAT")
  add_settled(tab, 0, "Forward", open: forward)
  unpair(tab, 0)
  expect rows(tab) == ["1/-", "2/-", "-/10", "Forward", "-/20"]
  expect outcomes(tab) == ["Settled", "Settled", "Left out", "Open", "Left out"]
  expect proposed(tab)[0] == "Draft"
  show(tab, 3)
  expect tab.value("Step name") == "Forward"
  expect tab.texts(css(".proposed .valve:not(:has(.closed)) .tag")).join(" ") == forward

  // Settling it after the pair again says nothing about its new place.
  decide(tab, 0, "Pair these steps again")
  decide(tab, 1, "Settle step")
  unpair(tab, 0)
  expect outcomes(tab)[3] == "Open"

  // Once it's settled there, pairing and unpairing leave it so.
  decide(tab, 3, "Settle step")
  decide(tab, 0, "Pair these steps again")
  unpair(tab, 0)
  expect proposed(tab) == ["Ready", "Warm up", "Rinse", "Forward"]
}

test "loading opens an added step too, if it parts the pair and takes it past another step" {
  set_time_limit(120s)
  tab = as_written()
  pair(tab, 0, "10 HEAT")
  add_settled(tab, 0, "Forward", open: forward)
  load(tab, "Written procedure", "Step,Name,Open\n1,Warm,{warm}\n2,Rinse,{rinse}")
  tab.click("Load anyway")
  expect rows(tab) == ["1/-", "2/-", "-/10", "Forward", "-/20"] and outcomes(tab)[3] == "Open"
}

test "steps that were added after both halves, and after each other, all go back settled" {
  set_time_limit(120s)
  tab = two_slips()
  for (row, name) in [(0, "A"), (1, "B"), (4, "C")] { add_settled(tab, row, name) }
  pair(tab, 0, "10 HEAT")
  expect rows(tab) == ["1/10", "A", "B", "C", "2/-", "-/20"]
  tab.reload()
  unpair(tab, 0)
  expect rows(tab) == ["1/-", "A", "B", "2/-", "-/10", "C", "-/20"]
  expect outcomes(tab) == ["Open", "Settled", "Settled", "Open", "Open", "Settled", "Open"]
}
