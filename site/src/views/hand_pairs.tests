// Pairs steps by hand on the page, and follows them into the proposal.
import test_tabs { BrowserTab, css, open_tab, wait }
import ./clicks { decide, pair, settle_all_as_written, show, start_over, unpair }
import ./helpers {
  changes, four_rows, marks, offered, open_with, rows, rows_marked, slipped, slipped_programmed,
  slipped_written, standing, status, tables, three_rows, two_slips,
}

with test_tabs

const by_hand = "Paired by hand"

test "either of two unpaired steps offers the other, and picking it makes one open row" {
  tab = slipped()
  expect rows(tab) == four_rows
  expect offered(tab, 1) == ["20 HEAT"] and offered(tab, 2) == ["2 Warm up"]
  (row, partner) = each((1, "20 HEAT"), (2, "2 Warm up"))
  pair(tab, row, partner)
  expect rows(tab) == three_rows and tab.attribute(css("#row-1"), "aria-current") == "step"
  expect marks(tab, 1) == ["Flow differs", by_hand] and rows_marked(tab, by_hand) == [1]
  expect tab.texts(css(".bench :is(h2, .verdict, .hand-mark)"))
    == ["Warm up", "Flow differs", by_hand]
  expect tab.is_visible("Proposed V2, not chosen") and status(tab) == "Choose a state for V2."
  expect tab.is_disabled("Settle step") and not tab.is_visible("Leave out")
  expect not tab.is_visible("Pair with…")
}

test "once it's settled, the controller has only to open the valve, and the record has the mark" {
  tab = slipped()
  pair(tab, 1, "20 HEAT")
  settle_all_as_written(tab)
  if each(false, true) { tab.reload() }
  tab.click("Proposal")
  expect standing(tab) == "Ready"
  expect tab.texts(css("tr[aria-rowindex='3'] > *"))[..3] == ["2", "Warm up", "2 / 20"]
  expect changes(tab, "written") == []
  expect changes(tab, "programmed") == ["In step 20, HEAT: open V2."]
  expect tab.texts(css(".entry :is(h4, .hand-mark)")) == ["Warm up", by_hand, "Forward"]
  expect tab.texts(css(".record > :last-child mark")) == [
    "Warning, as programmed: Raw milk that left Raw silo in step 20 (HEAT) could reach Product tank. It waited in Holding tube.",
  ]
}

test "the pair and each of its halves keep their own decisions" {
  tab = slipped()
  decide(tab, 1, "Settle step", reason: "Needed")
  decide(tab, 2, "Leave out", reason: "Cold")
  pair(tab, 1, "20 HEAT")
  expect status(tab) == "Choose a state for V2." and tab.value("Reason") == ""
  for label in ["Use written", "Settle step"] { tab.click(label) }
  unpair(tab, 1)
  expect rows(tab) == four_rows and rows_marked(tab, by_hand) == []
  expect status(tab) == "Settled." and tab.value("Reason") == "Needed"
  show(tab, 2)
  expect status(tab) == "Left out of the proposal." and tab.value("Reason") == "Cold"
  if each(false, true) { pair(tab, 2, "2 Warm up") } else { tab.click("Pair these steps again") }
  expect status(tab) == "Settled." and tab.is_disabled("Use written")
  expect rows_marked(tab, by_hand) == [1]
}

test "a dangerous step makes its pair dangerous, and can't be the one that's settled" {
  tab = open_with(tables(slipped_written, slipped_programmed.replace("V1 V3 V12", "V4 V5 V8 V10")))
  pair(tab, 1, "20 HEAT")
  expect marks(tab, 1)[..2] == ["Dangerous", by_hand]
  for key in ["p", "s"] { tab.press(key) }
  expect status(tab) == "This can't be settled while a dangerous path is open."
  for key in ["w", "s"] { tab.press(key) }
  expect status(tab) == "Settled."
}

test "Start over clears a pair, even if nothing else has been done" {
  tab = slipped()
  pair(tab, 1, "20 HEAT")
  start_over(tab)
  expect rows(tab) == four_rows and tab.is_disabled("Start over")
}

test "two pairs can be made, one after the other" {
  tab = two_slips()
  expect rows(tab) == ["1/-", "2/-", "-/10", "-/20"] and offered(tab, 0) == ["10 HEAT", "20 RINSE"]
  pair(tab, 0, "10 HEAT")
  expect offered(tab, 1) == ["20 RINSE"]
  pair(tab, 1, "20 RINSE")
  settle_all_as_written(tab)
  tab.click("Proposal")
  expect changes(tab, "programmed") == ["In step 10, HEAT: open V2.", "In step 20, RINSE: open V8."]
}

test "a step on the far side of another pair is listed, but can't be picked or paired again" {
  tab = two_slips()
  pair(tab, 1, "10 HEAT")
  unpair(tab, 1)
  pair(tab, 0, "20 RINSE")
  expect rows(tab) == ["-/10", "1/20", "2/-"] and offered(tab, 2) == []
  expect not tab.is_visible("Pair these steps again")
  tab.click("Pair with…")
  expect tab.texts(css("[role=menuitem] > *"))
    == ["10 HEAT", "Out of order: another pair is in between"]
  for key in ["s", "enter"] { tab.press(key) }
  expect rows(tab) == ["-/10", "1/20", "2/-"] and tab.is_visible("0 of 3 steps decided")
}

test "with no step to offer, it's disabled" {
  tab = open_with(tables(slipped_written, slipped_programmed.replace("20,HEAT,V1 V3 V12\n", "")))
  expect tab.texts(css("h2")) == ["Warm up"] and tab.is_disabled("Pair with…")
}

test "a pair that the page made isn't marked when it's rejoined" {
  tab = open_with(tables(slipped_written, slipped_programmed.replace("V1 V3", "V1 V2 V3")))
  expect rows(tab) == three_rows
  unpair(tab, 1)
  pair(tab, 1, "20 HEAT")
  expect rows(tab) == three_rows and marks(tab, 1) == ["Same"] and not tab.is_visible(by_hand)
}

test "matching steps that were paired by hand are settled in a batch, and are on the record" {
  tab = open_with(tables("Step,Open\n1,V12", "Step,Open\n10,V12\n20,V12"))
  unpair(tab, 0)
  pair(tab, 0, "20 Step 20")
  expect rows(tab) == ["-/10", "1/20"] and marks(tab, 1) == ["Same", by_hand]
  tab.click("Proposal")
  expect not tab.is_visible(by_hand)
  for label in ["Compare", "Settle 1 matching step", "Proposal"] { tab.click(label) }
  expect tab.texts(css(".entry :is(.verdict, .hand-mark)")) == ["Same", by_hand]
}

test "a partner is picked from the keyboard, and letters that are typed to find it decide nothing" {
  tab = two_slips()
  tab.click("Pair with…")
  for key in ["s", "j"] { tab.press(key) }
  expect tab.is_visible("0 of 4 steps decided") and tab.texts(css("h2")) == ["Warm up"]
  for key in ["end", "enter"] { tab.press(key) }
  expect rows(tab) == ["-/10", "1/20", "2/-"]
}

test "two tabs can each make a pair" {
  (first, second) = (two_slips(), open_tab("/"))
  pair(first, 0, "10 HEAT")
  wait(1s)
  pair(second, 1, "20 RINSE")
  wait(1s)
  expect rows(first) == ["1/10", "2/20"] and rows(second) == rows(first)
}
