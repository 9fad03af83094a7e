// Pairs steps by hand on the page, and follows them into the proposal.
import json
import test_tabs { BrowserTab, css, open_tab, wait }
import ../files/helpers as made_up { with_tags_swapped }
import ../files/study
import ./clicks { add_settled, decide, load, pair, settle_all_as_written, show, start_over, unpair }
import ./helpers {
  caustic, forward, marks, open_with, rinse, rows_marked, standing, status, tables, warm,
}
import ./stored { reload_with, stored_work, tamper }

with test_tabs

const written = "Step,Name,Open\n1,Standby,V12\n2,Warm up,V1 V2 V3 V12\n3,Forward,V1 V2 V4 V5 V12"
const programmed = "Step,Name,Open\n10,IDLE,V12\n20,HEAT,V1 V3 V12\n30,FWD,V1 V2 V4 V5 V12"
const four_rows: List<Text> = ["1/10", "2/-", "-/20", "3/30"]
const three_rows: List<Text> = ["1/10", "2/20", "3/30"]
const by_hand = "Paired by hand"

// The controller leaves the hot water off in the warm-up.
fn slipped() -> BrowserTab { open_with(tables(written, programmed)) }

// Each row by its steps' numbers. An added step is "-/-".
fn rows(tab: BrowserTab) -> List<Text> {
  List.filled_by(tab.count(css(".step")), row => {
    ["written", "programmed"]
      .map(side => tab.texts(css("#row-{row} [data-side={side}] b")).first() else "-")
      .join("/")
  })
}

fn offered(tab: BrowserTab, row: Int) -> List<Text> {
  decide(tab, row, "Pair with…")
  found = tab.texts(css("[role=menuitem]:enabled"))
  tab.press("escape")
  found
}

fn changes(tab: BrowserTab, side: Str) -> List<Text> {
  tab.texts(css(".changes[data-side={side}] li"))
}

test "either of two unpaired steps offers the other, and picking it makes one open row" {
  tab = slipped()
  expect rows(tab) == four_rows
  expect offered(tab, 1) == ["20 HEAT"] and offered(tab, 2) == ["2 Warm up"]
  (row, partner) = each((1, "20 HEAT"), (2, "2 Warm up"))
  pair(tab, row, partner)
  expect rows(tab) == three_rows and tab.attribute(css("#row-1"), "aria-current") == "step"
  expect marks(tab, 1) == ["Flow differs", by_hand] and rows_marked(tab, by_hand) == [1]
  expect tab.texts(css(".bench :is(h2, .verdict, .hand-mark)"))
    == ["Warm up", "Flow differs", by_hand]
  expect tab.is_visible("Proposed V2, not chosen") and status(tab) == "Choose a state for V2."
  expect tab.is_disabled("Settle step") and not tab.is_visible("Leave out")
  expect not tab.is_visible("Pair with…")
}

test "once it's settled, the controller has only to open the valve, and the record has the mark" {
  tab = slipped()
  pair(tab, 1, "20 HEAT")
  settle_all_as_written(tab)
  if each(false, true) { tab.reload() }
  tab.click("Proposal")
  expect standing(tab) == "Ready"
  expect tab.texts(css("tr[aria-rowindex='3'] > *"))[..3] == ["2", "Warm up", "2 / 20"]
  expect changes(tab, "written") == []
  expect changes(tab, "programmed") == ["In step 20, HEAT: open V2."]
  expect tab.texts(css(".entry :is(h4, .hand-mark)")) == ["Warm up", by_hand, "Forward"]
  expect tab.texts(css(".record > :last-child mark")) == [
    "Warning, as programmed: Raw milk that left Raw silo in step 20 (HEAT) could reach Product tank. It waited in Holding tube.",
  ]
}

test "the pair and each of its halves keep their own decisions" {
  tab = slipped()
  decide(tab, 1, "Settle step", reason: "Needed")
  decide(tab, 2, "Leave out", reason: "Cold")
  pair(tab, 1, "20 HEAT")
  expect status(tab) == "Choose a state for V2." and tab.value("Reason") == ""
  for label in ["Use written", "Settle step"] { tab.click(label) }
  unpair(tab, 1)
  expect rows(tab) == four_rows and rows_marked(tab, by_hand) == []
  expect status(tab) == "Settled." and tab.value("Reason") == "Needed"
  show(tab, 2)
  expect status(tab) == "Left out of the proposal." and tab.value("Reason") == "Cold"
  if each(false, true) { pair(tab, 2, "2 Warm up") } else { tab.click("Pair these steps again") }
  expect status(tab) == "Settled." and tab.is_disabled("Use written")
  expect rows_marked(tab, by_hand) == [1]
}

test "a dangerous step makes its pair dangerous, and can't be the one that's settled" {
  tab = open_with(tables(written, programmed.replace("V1 V3 V12", "V4 V5 V8 V10")))
  pair(tab, 1, "20 HEAT")
  expect marks(tab, 1)[..2] == ["Dangerous", by_hand]
  for key in ["p", "s"] { tab.press(key) }
  expect status(tab) == "This can't be settled while a dangerous path is open."
  for key in ["w", "s"] { tab.press(key) }
  expect status(tab) == "Settled."
}

test "a step that was added after either half follows the pair, and Undo puts it back" {
  tab = slipped()
  half = each(1, 2)
  decide(tab, half, "Add a step")
  expect not tab.is_visible("Pair with…") and offered(tab, 1) == ["20 HEAT"]
  pair(tab, 1, "20 HEAT")
  expect rows(tab) == ["1/10", "2/20", "-/-", "3/30"]
  tab.click("Undo")
  expect rows(tab) == four_rows[..=half] + ["-/-"] + four_rows[half + 1..]
  tab.click("Redo")
  expect rows(tab) == ["1/10", "2/20", "-/-", "3/30"] and rows_marked(tab, by_hand) == [1]
  start_over(tab)
  expect rows(tab) == four_rows
}

test "Start over clears a pair, even if nothing else has been done" {
  tab = slipped()
  pair(tab, 1, "20 HEAT")
  start_over(tab)
  expect rows(tab) == four_rows and tab.is_disabled("Start over")
}

fn two_slips() -> BrowserTab {
  open_with(
    tables(
      "Step,Name,Open\n1,Warm up,V1 V2 V3 V12\n2,Rinse,V4 V8 V10 V12 V14",
      "Step,Name,Open\n10,HEAT,V1 V3 V12\n20,RINSE,V4 V10 V12 V14",
    )
  )
}

test "two pairs can be made, one after the other" {
  tab = two_slips()
  expect rows(tab) == ["1/-", "2/-", "-/10", "-/20"] and offered(tab, 0) == ["10 HEAT", "20 RINSE"]
  pair(tab, 0, "10 HEAT")
  expect offered(tab, 1) == ["20 RINSE"]
  pair(tab, 1, "20 RINSE")
  settle_all_as_written(tab)
  tab.click("Proposal")
  expect changes(tab, "programmed") == ["In step 10, HEAT: open V2.", "In step 20, RINSE: open V8."]
}

test "a step on the far side of another pair is listed, but can't be picked or paired again" {
  tab = two_slips()
  pair(tab, 1, "10 HEAT")
  unpair(tab, 1)
  pair(tab, 0, "20 RINSE")
  expect rows(tab) == ["-/10", "1/20", "2/-"] and offered(tab, 2) == []
  expect not tab.is_visible("Pair these steps again")
  tab.click("Pair with…")
  expect tab.texts(css("[role=menuitem] > *"))
    == ["10 HEAT", "Out of order: another pair is in between"]
  for key in ["s", "enter"] { tab.press(key) }
  expect rows(tab) == ["-/10", "1/20", "2/-"] and tab.is_visible("0 of 3 steps decided")
}

test "with no step to offer, it's disabled" {
  tab = open_with(tables(written, programmed.replace("20,HEAT,V1 V3 V12\n", "")))
  expect tab.texts(css("h2")) == ["Warm up"] and tab.is_disabled("Pair with…")
}

test "a pair that the page made isn't marked when it's rejoined" {
  tab = open_with(tables(written, programmed.replace("V1 V3", "V1 V2 V3")))
  expect rows(tab) == three_rows
  unpair(tab, 1)
  pair(tab, 1, "20 HEAT")
  expect rows(tab) == three_rows and marks(tab, 1) == ["Same"] and not tab.is_visible(by_hand)
}

test "matching steps that were paired by hand are settled in a batch, and are on the record" {
  tab = open_with(tables("Step,Open\n1,V12", "Step,Open\n10,V12\n20,V12"))
  unpair(tab, 0)
  pair(tab, 0, "20 Step 20")
  expect rows(tab) == ["-/10", "1/20"] and marks(tab, 1) == ["Same", by_hand]
  tab.click("Proposal")
  expect not tab.is_visible(by_hand)
  for label in ["Compare", "Settle 1 matching step", "Proposal"] { tab.click(label) }
  expect tab.texts(css(".entry :is(.verdict, .hand-mark)")) == ["Same", by_hand]
}

test "a partner is picked from the keyboard, and letters that are typed to find it decide nothing" {
  tab = two_slips()
  tab.click("Pair with…")
  for key in ["s", "j"] { tab.press(key) }
  expect tab.is_visible("0 of 4 steps decided") and tab.texts(css("h2")) == ["Warm up"]
  for key in ["end", "enter"] { tab.press(key) }
  expect rows(tab) == ["-/10", "1/20", "2/-"]
}

test "two tabs can each make a pair" {
  (first, second) = (two_slips(), open_tab("/"))
  pair(first, 0, "10 HEAT")
  wait(1s)
  pair(second, 1, "20 RINSE")
  wait(1s)
  expect rows(first) == ["1/10", "2/20"] and rows(second) == rows(first)
}

fn outcomes(tab: BrowserTab) -> List<Text> {
  List.filled_by(
    tab.count(css(".step")),
    row => tab.texts(css("#row-{row} .outcome")).first() else "Open",
  )
}

test "it outlasts a change to another step, and is lost to one of its own only on a yes" {
  set_time_limit(120s)
  tab = slipped()
  pair(tab, 1, "20 HEAT")
  settle_all_as_written(tab)
  revised = programmed.replace("IDLE,V12", "IDLE,V12 V14")
  load(tab, "Controller program", revised)
  expect tab.is_visible("Lose your work on 1 step?") and not tab.has_text(css("dialog"), "unpairs")
  tab.click("Load anyway")
  expect rows(tab) == three_rows and rows_marked(tab, by_hand) == [1]
  expect outcomes(tab) == ["Open", "Settled", "Settled"]

  load(tab, "Controller program", revised.replace("V1 V3 V12", "V1 V3"))
  expect tab.is_visible("Lose your work on 1 step?")
  expect tab.has_text(css("dialog"), "This unpairs 2 / 20, which you paired by hand.")
  tab.press("escape")
  tab.click("Compare")
  expect rows(tab) == three_rows
  for label in ["Load files Edited", "Compare these", "Load anyway"] { tab.click(label) }
  expect rows(tab) == four_rows and outcomes(tab) == ["Open", "Open", "Open", "Settled"]
  tab.click("Undo")
  expect rows_marked(tab, by_hand) == [1] and outcomes(tab)[1] == "Settled"
}

test "loading asks before it loses a pair that's still open, which doesn't come back by itself" {
  set_time_limit(120s)
  sample = study.sample.diagram.text
  (title, changed, original) = each<(Str, Text, Text)>(
    ("Written procedure", written.replace("Warm up", "Warm"), written),
    ("Controller program", programmed.replace("20,", "020,"), programmed),
    ("Pipe diagram", with_tags_swapped(), sample),
  )

  tab = slipped()
  pair(tab, 1, "20 HEAT")
  load(tab, title, changed)
  expect tab.is_visible("Lose your work on 1 step?")
  tab.click("Load anyway")
  load(tab, title, original)
  expect rows(tab) == four_rows
}

test "a changed diagram opens the pair, and keeps it" {
  tab = slipped()
  pair(tab, 1, "20 HEAT")
  for key in ["w", "s"] { tab.press(key) }
  load(tab, "Pipe diagram", study.sample.diagram.text.replace("Silo outlet", "Silo"))
  tab.click("Load anyway")
  expect rows_marked(tab, by_hand) == [1] and outcomes(tab) == ["Open", "Open", "Open"]
}

test "a new step that the page likes better takes nothing from the pair, even once it's unpaired" {
  set_time_limit(120s)

  // The page would pair the first with step 2, and the second with step 3, across the pair.
  newcomer = each("15,WARM,V1 V2 V3 V12", "15,Forward,V1 V2 V4 V5 V12")
  tab = slipped()
  tab.click("Settle step")
  pair(tab, 1, "20 HEAT")
  settle_all_as_written(tab)
  load(tab, "Controller program", programmed.replace("20,", "{newcomer}\n20,"))
  expect tab.is_visible("Loaded, and kept 3 decisions.")
  tab.reload()
  expect rows(tab) == ["1/10", "-/15", "2/20", "3/30"] and rows_marked(tab, by_hand) == [2]
  unpair(tab, 2)
  expect rows(tab) == ["1/10", "2/-", "-/15", "-/20", "3/30"]
  expect outcomes(tab) == ["Settled", "Settled", "Open", "Open", "Settled"]
}

test "if a new order makes two pairs cross, the one that was made first stays" {
  (heat, water) = ("a,HEAT,V1 V3 V12", "b,RINSE,V4 V10 V12 V14")
  tab = open_with(
    tables("Step,Open\n1,V1 V2 V3 V12\n2,V4 V8 V10 V12 V14", "Step,Name,Open\n{heat}\n{water}")
  )

  pair(tab, 1, "b RINSE")
  pair(tab, 0, "a HEAT")
  load(tab, "Controller program", "Step,Name,Open\n{water}\n{heat}")
  expect tab.has_text(css("dialog"), "This unpairs 1 / a, which")
  tab.click("Load anyway")
  expect rows(tab) == ["1/-", "2/b", "-/a"]
}

const with_wash =
  "Step,Name,Open\n1,Warm up,{warm}\n2,Forward,{forward}\n3,Caustic wash,{caustic}\n4,Rinse,{rinse}"

const full = "Step,Name,Open\n10,Warm up,{warm}\n20,Forward,{forward}\n30,Caustic wash,{caustic}\n40,Rinse,{rinse}"
const short = full.replace("30,Caustic wash,{caustic}\n", "")

// The wash is unpaired and left out, and then paired again and settled with the rest.
fn wash_reprieved() -> BrowserTab {
  tab = open_with(tables(with_wash, full))
  unpair(tab, 2)
  decide(tab, 2, "Leave out", reason: "Done by hand")
  tab.click("Pair these steps again")
  settle_all_as_written(tab)
  tab
}

fn expect_wash_open(tab: BrowserTab) {
  expect outcomes(tab) == ["Settled", "Settled", "Open", "Settled"]
  expect tab.texts(css("h2")) == ["Caustic wash"] and tab.value("Reason") == ""
  tab.click("Proposal")
  expect standing(tab) == "Draft"
}

test "loading doesn't bring back a decision that was given up by pairing again" {
  set_time_limit(120s)
  tab = wash_reprieved()
  load(tab, "Controller program", short)
  expect tab.is_visible("Lose your work on 1 step?")
  tab.click("Load anyway")
  expect_wash_open(tab)
  for label in ["Undo", "Compare"] { tab.click(label) }
  expect rows(tab) == ["1/10", "2/20", "3/30", "4/40"]
  expect outcomes(tab) == List.filled(4, Text("Settled"))
  unpair(tab, 2)
  expect status(tab) == "Left out of the proposal." and tab.value("Reason") == "Done by hand"
}

test "nor does it when the saved program has to be mended first" {
  set_time_limit(120s)
  tab = wash_reprieved()
  tamper(tab, "10,Warm up", "50,Warm up")
  load(tab, "Controller program", short)
  tab.click("Load anyway")
  expect_wash_open(tab)
}

test "a decision that she agrees to lose is gone" {
  set_time_limit(120s)
  tab = open_with(tables(with_wash, short))
  decide(tab, 2, "Leave out")
  load(tab, "Controller program", full)
  tab.click("Load anyway")
  unpair(tab, 2)
  expect rows(tab)[2..4] == ["3/-", "-/30"] and outcomes(tab)[2..4] == ["Open", "Open"]
  tab.click("Pair these steps again")
  settle_all_as_written(tab)
  tab.reload()
  load(tab, "Controller program", short)
  tab.click("Load anyway")
  expect_wash_open(tab)
}

test "loading asks before it costs work that's out of sight, and otherwise keeps it" {
  set_time_limit(120s)
  tab = slipped()
  decide(tab, 1, "Settle step", reason: "Needed")
  decide(tab, 2, "Leave out")
  pair(tab, 1, "20 HEAT")
  load(tab, "Controller program", programmed.replace("IDLE,V12", "IDLE,V12 V14"))
  unpair(tab, 1)
  expect outcomes(tab) == ["Open", "Settled", "Left out", "Open"]
  tab.click("Pair these steps again")
  load(tab, "Pipe diagram", study.sample.diagram.text.replace("Silo outlet", "Silo valve"))
  expect tab.is_visible("Lose your work on 2 steps?")
  expect tab.has_text(css("dialog"), "your earlier work on 2 / – and – / 20")
  tab.click("Load anyway")
  unpair(tab, 1)
  expect outcomes(tab) == ["Open", "Open", "Open", "Open"] and tab.value("Reason") == "Needed"
}

// Both written steps are settled, and both programmed ones are left out.
fn as_written() -> BrowserTab {
  tab = two_slips()
  for row, label in ["Settle step", "Settle step", "Leave out", "Leave out"] {
    decide(tab, row, label)
  }

  tab
}

// The proposal's standing, and then the names of its steps.
fn proposed(tab: BrowserTab) -> List<Text> {
  tab.click("Proposal")
  found = [standing(tab)] + tab.texts(css(".sequence tbody .link"))
  tab.click("Compare")
  found
}

test "a step that's added after an unpaired one follows its pair, and goes back with its decision" {
  set_time_limit(120s)
  tab = as_written()
  add_settled(tab, 0, "Forward", open: forward)
  pair(tab, 0, "10 HEAT")
  expect rows(tab) == ["1/10", "-/-", "2/-", "-/20"]
  if each(false, true) {
    for label in ["Reopen", "Settle step"] { decide(tab, 1, label) }
  }

  tab.reload()
  unpair(tab, 0)
  expect rows(tab) == ["1/-", "-/-", "2/-", "-/10", "-/20"]
    and tab.is_visible("5 of 5 steps decided")
  expect proposed(tab) == ["Ready", "Warm up", "Forward", "Rinse"]
}

test "it does so if it was added before ties were saved, and after loading another step" {
  set_time_limit(120s)
  tab = as_written()
  add_settled(tab, 0, "Forward", open: forward)
  var kept = stored_work(tab)
  kept.additions[0].tie = :pair
  older = json.encode(kept).replace(`,"tie":"pair"`, "")
  expect not older.contains(`"tie"`)
  reload_with(tab, older)
  pair(tab, 0, "10 HEAT")
  load(tab, "Controller program", "Step,Name,Open\n10,HEAT,V1 V3 V12\n30,IDLE,V12")
  expect tab.is_visible("Lose your work on 1 step?")
  tab.click("Load anyway")
  unpair(tab, 0)
  expect rows(tab)[..3] == ["1/-", "-/-", "2/-"] and outcomes(tab)[1] == "Settled"
}

test "one that's added after a pair opens again if unpairing takes it past another step" {
  set_time_limit(120s)
  tab = as_written()
  pair(tab, 0, "10 HEAT")
  add_settled(tab, 0, "Forward", open: forward)
  unpair(tab, 0)
  expect rows(tab) == ["1/-", "2/-", "-/10", "-/-", "-/20"]
  expect outcomes(tab) == ["Settled", "Settled", "Left out", "Open", "Left out"]
  expect proposed(tab)[0] == "Draft"
  show(tab, 3)
  expect tab.value("Step name") == "Forward"
  expect tab.texts(css(".proposed .valve:not(:has(.closed)) .tag")).join(" ") == forward

  // Settling it after the pair again says nothing about its new place.
  decide(tab, 0, "Pair these steps again")
  decide(tab, 1, "Settle step")
  unpair(tab, 0)
  expect outcomes(tab)[3] == "Open"

  // Once it's settled there, pairing and unpairing leave it so.
  decide(tab, 3, "Settle step")
  decide(tab, 0, "Pair these steps again")
  unpair(tab, 0)
  expect proposed(tab) == ["Ready", "Warm up", "Rinse", "Forward"]
}

test "loading opens an added step too, if it parts the pair and takes it past another step" {
  set_time_limit(120s)
  tab = as_written()
  pair(tab, 0, "10 HEAT")
  add_settled(tab, 0, "Forward", open: forward)
  load(tab, "Written procedure", "Step,Name,Open\n1,Warm,{warm}\n2,Rinse,{rinse}")
  tab.click("Load anyway")
  expect rows(tab) == ["1/-", "2/-", "-/10", "-/-", "-/20"] and outcomes(tab)[3] == "Open"
}
