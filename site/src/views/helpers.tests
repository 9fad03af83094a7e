import test_tabs { BrowserTab, css }

pub fn status(tab: BrowserTab) -> Text { tab.texts(css(".decision [role=status]")).join("") }

// Settles the sample as an engineer might, taking from each table and once from neither.
pub fn finish_sample(tab: BrowserTab) {
  tab.click("Settle 3 matching steps")
  tab.click(css("#row-0"))
  for clicks in [
    "Use programmed, Settle step",
    "Use written, Settle step",
    "Set V6 closed, Set V7 closed, Settle step",
    "Leave out",
    "Use written, Settle step",
    "Use written, Settle step",
    "Settle step",
    "Use programmed, Settle step",
  ] {
    for label in clicks.split_text(", ") { tab.click(label) }
    tab.click(css(".decision .primary"))
  }
}
