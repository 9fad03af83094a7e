import json
import test_tabs { BrowserTab, css, open_tab }
import ../files/study { Documents }
import ../work { Work }

pub fn open_with(documents: Documents) -> BrowserTab {
  tab = open_tab("/")
  tab.store(:local, "valve-review", json.encode(Work { documents }))
  tab.reload()
  tab
}

pub fn status(tab: BrowserTab) -> Text { tab.texts(css(".decision [role=status]")).join("") }

// Settles the sample as an engineer might, taking from each table and once from neither.
pub fn finish_sample(tab: BrowserTab) {
  tab.click("Settle 3 matching steps")
  tab.click(css("#row-0"))
  for clicks in [
    "Use programmed, Settle step",
    "Use written, Settle step",
    "Set V6 closed, Set V7 closed, Settle step",
    "Leave out",
    "Use written, Settle step",
    "Use written, Settle step",
    "Settle step",
    "Use programmed, Settle step",
  ] {
    for label in clicks.split_text(", ") { tab.click(label) }
    tab.click(css(".decision .primary"))
  }
}
