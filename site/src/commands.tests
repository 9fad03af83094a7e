import test_tabs { css, open_tab }
import ./views/clicks { show }
import ./views/helpers { status }

with test_tabs

test "a step is settled from the keyboard, but not while it's dangerous" {
  tab = open_tab("/")
  tab.press("s")
  expect status(tab) == "Choose a state for V6 and V7."
  tab.press("p")
  tab.press("s")
  expect tab.is_visible("0 of 11 steps decided")
  tab.press("w")
  tab.press("s")
  expect status(tab) == "Settled."
  tab.press("ctrl+z")
  expect status(tab) == "Ready to settle."
}

test "the keys move through the steps, and stop at each end" {
  tab = open_tab("/")
  for _ in 0..3 { tab.press("k") }
  expect tab.texts(css("h2")) == ["Standby"]
  for _ in 0..11 { tab.press("j") }
  expect tab.texts(css("h2")) == ["Final rinse"]
  tab.press("n")
  expect tab.texts(css("h2")) == ["Standby"]
}

test "the keys do nothing to a step that can't be seen, or while a reason is typed" {
  tab = open_tab("/")
  tab.type("Reason", "wsj")
  tab.click("How it works")
  expect tab.is_visible("Settle the step")
  tab.press("w")
  tab.click("Close")
  tab.click("Load files")
  tab.press("w")
  tab.click("Compare")
  expect status(tab) == "Choose a state for V6 and V7."
}

test "a double click settles one step, and not the next as well" {
  tab = open_tab("/")
  show(tab, 0)
  tab.click("Use written")
  tab.double_click("Settle step")
  expect tab.is_visible("1 of 11 steps decided")
}

test "starting over asks first, and can be undone" {
  tab = open_tab("/")
  expect tab.is_disabled("Start over")
  tab.click("Settle 3 matching steps")
  tab.click("Start over")
  tab.press("escape")
  expect tab.is_visible("3 of 11 steps decided")
  tab.click("Start over")
  tab.click("Clear decisions")
  expect tab.is_visible("0 of 11 steps decided")
  tab.click("Undo")
  expect tab.is_visible("3 of 11 steps decided")
}
