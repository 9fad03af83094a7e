// The work that the page keeps in the browser, for tests that start from some or tamper with it.
import json
import test_tabs { BrowserTab, open_tab }
import ../work { Work }

const slot = "valve-review"

pub fn stored_text(tab: BrowserTab) -> Text { tab.stored(:local, slot) else "" }
pub fn stored_work(tab: BrowserTab) -> Work { json.decode<Work>(stored_text(tab)) }

pub fn reload_with(tab: BrowserTab, text: Str) {
  tab.store(:local, slot, text)
  tab.reload()
}

// Opens the page on text that it may not have written, or that an older page wrote.
pub fn open_stored(text: Str) -> BrowserTab {
  tab = open_tab("/")
  reload_with(tab, text)
  tab
}

pub fn open_work(work: Work) -> BrowserTab { open_stored(json.encode(work)) }

// Replaces some text that has to be in the saved work, and reloads the page.
pub fn tamper(tab: BrowserTab, honest: Str, forged: Str) {
  text = stored_text(tab)
  expect text.contains(honest)
  reload_with(tab, text.replace(honest, forged))
}
