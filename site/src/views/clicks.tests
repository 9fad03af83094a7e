// What the engineer does on the page, for tests to share. A row is given by its place in the list.
import test_tabs { BrowserTab, css, role }

pub fn show(tab: BrowserTab, row: Int) { tab.click(css("#row-{row}")) }

// Shows the row, gives any reason, and presses one of its buttons.
pub fn decide(tab: BrowserTab, row: Int, label: Str, reason: Str = "") {
  show(tab, row)
  if reason != "" { tab.type("Reason", reason) }
  tab.click(label)
}

pub fn settle_all_as_written(tab: BrowserTab) {
  for row in 0..tab.count(css(".step")) {
    show(tab, row)
    for key in ["w", "s"] { tab.press(key) }
  }
}

// `partner` is the other step's number and name, as the menu gives them.
pub fn pair(tab: BrowserTab, row: Int, partner: Str) {
  decide(tab, row, "Pair with…")
  tab.click(css("[role=menuitem]", text: partner))
}

pub fn unpair(tab: BrowserTab, row: Int) { decide(tab, row, "Not the same step? Unpair") }

pub fn add_after(tab: BrowserTab, row: Int, name: Str) {
  decide(tab, row, "Add a step")
  tab.type("Step name", name)
}

// Adds a step, opens the valves whose tags are in `open`, and settles it.
pub fn add_settled(tab: BrowserTab, row: Int, name: Str, open: Str = "") {
  add_after(tab, row, name)
  for tag in open.words() { tab.click("Proposed {tag}, closed") }
  tab.click("Settle step")
}

pub fn start_over(tab: BrowserTab) {
  for label in ["Start over", "Clear decisions"] { tab.click(label) }
}

// Its label changes when there are edits, so it's found by its place.
pub fn show_files(tab: BrowserTab) { tab.click(css("[role=tab]:last-child")) }

// Drops a file on the card with this title. It isn't compared yet.
pub fn drop(tab: BrowserTab, title: Str, text: Str, name: Str = "new.csv") {
  show_files(tab)
  tab.add_file(name, "text/csv", text.bytes)
  tab.drop_files(role(:group, title), [name])
}

// If the page asks first, its question is left for the test to answer.
pub fn load(tab: BrowserTab, title: Str, text: Str, name: Str = "new.csv") {
  drop(tab, title, text, name: name)
  tab.click("Compare these")
}
