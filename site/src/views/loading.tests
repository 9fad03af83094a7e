// Loads files on the page, and follows what becomes of the decisions and the pairs made by hand.
import test_tabs { BrowserTab, css }
import ../files/helpers as made_up { with_tags_swapped }
import ../files/study
import ./clicks { add_settled, decide, load, pair, settle_all_as_written, unpair }
import ./helpers {
  caustic, forward, four_rows, open_with, outcomes, rinse, rows, rows_marked, slipped,
  slipped_programmed, slipped_written, standing, status, tables, three_rows, two_slips, warm,
}
import ./stored { tamper }

with test_tabs

test "a pair made by hand outlasts a change to another step, and goes only on a yes" {
  set_time_limit(120s)
  tab = slipped()
  pair(tab, 1, "20 HEAT")
  settle_all_as_written(tab)
  revised = slipped_programmed.replace("IDLE,V12", "IDLE,V12 V14")
  load(tab, "Controller program", revised)
  expect tab.is_visible("Lose your work on 1 step?") and not tab.has_text(css("dialog"), "unpairs")
  tab.click("Load anyway")
  expect rows(tab) == three_rows and rows_marked(tab, "Paired by hand") == [1]
  expect outcomes(tab) == ["Open", "Settled", "Settled"]

  load(tab, "Controller program", revised.replace("V1 V3 V12", "V1 V3"))
  expect tab.is_visible("Lose your work on 1 step?")
  expect tab.has_text(css("dialog"), "This unpairs 2 / 20, which you paired by hand.")
  tab.press("escape")
  tab.click("Compare")
  expect rows(tab) == three_rows
  for label in ["Load files Edited", "Compare these", "Load anyway"] { tab.click(label) }
  expect rows(tab) == four_rows and outcomes(tab) == ["Open", "Open", "Open", "Settled"]
  tab.click("Undo")
  expect rows_marked(tab, "Paired by hand") == [1] and outcomes(tab)[1] == "Settled"
}

test "loading asks before it loses a pair that's still open, which doesn't come back by itself" {
  set_time_limit(120s)
  sample = study.sample.diagram.text
  (title, changed, original) = each<(Str, Text, Text)>(
    ("Written procedure", slipped_written.replace("Warm up", "Warm"), slipped_written),
    ("Controller program", slipped_programmed.replace("20,", "020,"), slipped_programmed),
    ("Pipe diagram", with_tags_swapped(), sample),
  )

  tab = slipped()
  pair(tab, 1, "20 HEAT")
  load(tab, title, changed)
  expect tab.is_visible("Lose your work on 1 step?")
  tab.click("Load anyway")
  load(tab, title, original)
  expect rows(tab) == four_rows
}

test "a changed diagram opens the pair, and keeps it" {
  tab = slipped()
  pair(tab, 1, "20 HEAT")
  for key in ["w", "s"] { tab.press(key) }
  load(tab, "Pipe diagram", study.sample.diagram.text.replace("Silo outlet", "Silo"))
  tab.click("Load anyway")
  expect rows_marked(tab, "Paired by hand") == [1] and outcomes(tab) == ["Open", "Open", "Open"]
}

test "a new step that the page likes better takes nothing from the pair, even once it's unpaired" {
  set_time_limit(120s)

  // The page would pair the first with step 2, and the second with step 3, across the pair.
  newcomer = each("15,WARM,V1 V2 V3 V12", "15,Forward,V1 V2 V4 V5 V12")
  tab = slipped()
  tab.click("Settle step")
  pair(tab, 1, "20 HEAT")
  settle_all_as_written(tab)
  load(tab, "Controller program", slipped_programmed.replace("20,", "{newcomer}\n20,"))
  expect tab.is_visible("Loaded, and kept 3 decisions.")
  tab.reload()
  expect rows(tab) == ["1/10", "-/15", "2/20", "3/30"] and rows_marked(tab, "Paired by hand") == [2]
  unpair(tab, 2)
  expect rows(tab) == ["1/10", "2/-", "-/15", "-/20", "3/30"]
  expect outcomes(tab) == ["Settled", "Settled", "Open", "Open", "Settled"]
}

test "if a new order makes two pairs cross, the one that was made first stays" {
  (heat, water) = ("a,HEAT,V1 V3 V12", "b,RINSE,V4 V10 V12 V14")
  tab = open_with(
    tables("Step,Open\n1,V1 V2 V3 V12\n2,V4 V8 V10 V12 V14", "Step,Name,Open\n{heat}\n{water}")
  )

  pair(tab, 1, "b RINSE")
  pair(tab, 0, "a HEAT")
  load(tab, "Controller program", "Step,Name,Open\n{water}\n{heat}")
  expect tab.has_text(css("dialog"), "This unpairs 1 / a, which")
  tab.click("Load anyway")
  expect rows(tab) == ["1/-", "2/b", "-/a"]
}

const with_wash =
  "Step,Name,Open\n1,Warm up,{warm}\n2,Forward,{forward}\n3,Caustic wash,{caustic}\n4,Rinse,{rinse}"

const full = "Step,Name,Open\n10,Warm up,{warm}\n20,Forward,{forward}\n30,Caustic wash,{caustic}\n40,Rinse,{rinse}"
const short = full.replace("30,Caustic wash,{caustic}\n", "")

// The wash is unpaired and left out, and then paired again and settled with the rest.
fn wash_reprieved() -> BrowserTab {
  tab = open_with(tables(with_wash, full))
  unpair(tab, 2)
  decide(tab, 2, "Leave out", reason: "Done by hand")
  tab.click("Pair these steps again")
  settle_all_as_written(tab)
  tab
}

fn expect_wash_open(tab: BrowserTab) {
  expect outcomes(tab) == ["Settled", "Settled", "Open", "Settled"]
  expect tab.texts(css("h2")) == ["Caustic wash"] and tab.value("Reason") == ""
  tab.click("Proposal")
  expect standing(tab) == "Draft"
}

test "loading doesn't bring back a decision that was given up by pairing again" {
  set_time_limit(120s)
  tab = wash_reprieved()
  load(tab, "Controller program", short)
  expect tab.is_visible("Lose your work on 1 step?")
  tab.click("Load anyway")
  expect_wash_open(tab)
  for label in ["Undo", "Compare"] { tab.click(label) }
  expect rows(tab) == ["1/10", "2/20", "3/30", "4/40"]
  expect outcomes(tab) == List.filled(4, Text("Settled"))
  unpair(tab, 2)
  expect status(tab) == "Left out of the proposal." and tab.value("Reason") == "Done by hand"
}

test "nor does it when the saved program has to be mended first" {
  set_time_limit(120s)
  tab = wash_reprieved()
  tamper(tab, "10,Warm up", "50,Warm up")
  load(tab, "Controller program", short)
  tab.click("Load anyway")
  expect_wash_open(tab)
}

test "a decision that she agrees to lose is gone" {
  set_time_limit(120s)
  tab = open_with(tables(with_wash, short))
  decide(tab, 2, "Leave out")
  load(tab, "Controller program", full)
  tab.click("Load anyway")
  unpair(tab, 2)
  expect rows(tab)[2..4] == ["3/-", "-/30"] and outcomes(tab)[2..4] == ["Open", "Open"]
  tab.click("Pair these steps again")
  settle_all_as_written(tab)
  tab.reload()
  load(tab, "Controller program", short)
  tab.click("Load anyway")
  expect_wash_open(tab)
}

test "loading asks before it costs work that's out of sight, and otherwise keeps it" {
  set_time_limit(120s)
  tab = slipped()
  decide(tab, 1, "Settle step", reason: "Needed")
  decide(tab, 2, "Leave out")
  pair(tab, 1, "20 HEAT")
  load(tab, "Controller program", slipped_programmed.replace("IDLE,V12", "IDLE,V12 V14"))
  unpair(tab, 1)
  expect outcomes(tab) == ["Open", "Settled", "Left out", "Open"]
  tab.click("Pair these steps again")
  load(tab, "Pipe diagram", study.sample.diagram.text.replace("Silo outlet", "Silo valve"))
  expect tab.is_visible("Lose your work on 2 steps?")
  expect tab.has_text(css("dialog"), "your earlier work on 2 / – and – / 20")
  tab.click("Load anyway")
  unpair(tab, 1)
  expect outcomes(tab) == ["Open", "Open", "Open", "Open"] and tab.value("Reason") == "Needed"
}

test "a pair's decision goes if a load pairs its steps another way, though both are as they were" {
  set_time_limit(120s)
  tab = open_with(tables("Step,Name,Open\n1,Standby,V12", "Step,Name,Open\n10,IDLE,V12"))
  decide(tab, 0, "Settle step", reason: "Checked")
  load(tab, "Controller program", "Step,Name,Open\n5,Standby,V12\n10,IDLE,V12")
  expect tab.is_visible("Lose your work on 1 step?")
  tab.click("Load anyway")
  expect rows(tab) == ["1/5", "-/10"] and outcomes(tab) == ["Open", "Open"]
  unpair(tab, 0)
  pair(tab, 0, "10 IDLE")
  expect rows(tab) == ["-/5", "1/10"] and rows_marked(tab, "Paired by hand") == [1]
  expect tab.attribute(css("#row-1"), "aria-current") == "step"
  expect status(tab) == "Ready to settle." and tab.value("Reason") == ""
}

test "other valves cost every kind of work, which the question lists and Undo brings back" {
  set_time_limit(120s)
  tab = two_slips()
  decide(tab, 0, "Settle step")
  pair(tab, 0, "10 HEAT")
  add_settled(tab, 1, "Drain")
  load(tab, "Pipe diagram", study.sample.diagram.text.replace("V15", "V16"))
  expect tab.is_visible("Lose your work on 2 steps?")
  expect tab.has_text(
    css("dialog"),
    "That includes your earlier work on 1 / –, which pairing or unpairing has put out of sight. "
      + "An added step goes if the row that it follows is gone, so this removes Drain. "
      + "This unpairs 1 / 10, which you paired by hand.",
  )
  tab.click("Load anyway")
  expect rows(tab) == ["1/-", "2/-", "-/10", "-/20"] and outcomes(tab).all(it => it == "Open")
  tab.click("Undo")
  expect rows(tab) == ["1/10", "2/-", "Drain", "-/20"]
  unpair(tab, 0)
  expect rows(tab)[0] == "1/-" and outcomes(tab)[0] == "Settled"
}

test "when a saved file has to be mended, a pair that was unpaired and rejoined is known of" {
  set_time_limit(120s)
  tab = open_with(tables(with_wash, full))
  unpair(tab, 2)
  decide(tab, 2, "Leave out")
  tab.click("Pair these steps again")
  tamper(tab, "10,Warm up", "50,Warm up")
  load(tab, "Controller program", full)
  expect tab.is_visible("Loaded.")
  unpair(tab, 2)
  expect status(tab) == "Left out of the proposal."
}

test "a load that loses the only pair made by hand leaves nothing to start over" {
  tab = slipped()
  pair(tab, 1, "20 HEAT")
  load(tab, "Written procedure", slipped_written.replace("Warm up", "Warm"))
  tab.click("Load anyway")
  expect tab.is_disabled("Start over")
}
