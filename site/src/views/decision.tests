import test_tabs { BrowserTab, css, open_tab }
import ./clicks { show }
import ./helpers { status }

with test_tabs

fn open_valves(tab: BrowserTab) -> Text {
  tab.texts(css(".proposed .valve:not(:has(.closed, .unchosen)) .tag")).join(" ")
}

test "valves are settled by clicking them on the twin that's right" {
  tab = open_tab("/")
  expect status(tab) == "Choose a state for V6 and V7." and tab.is_disabled("Settle step")
  expect tab.texts(css(".valve-choices li"))[0]
    == "V6 Bypass inlet Open as programmed Closed as written"
  tab.click("Written V6, closed")
  expect status(tab) == "Choose a state for V7."
  expect tab.attribute("Written V6, closed", "data-ring") == "taken"
  expect tab.attribute("Programmed V6, open", "data-ring") == "passed_over"
  tab.press_in("Programmed V7, open", "enter")
  expect open_valves(tab) == "V1 V2 V4 V5 V7 V12"
  expect tab.texts(css(".proposed .findings li")) == [
    "Cleaning fluid that left Caustic tank in step 9 (Wash the bypass) could reach Product tank. It waited in Bypass. That takes until run 2.",
    "No dangerous path. Switching V2 or V6 alone would open one.",
  ]
  tab.click("Settle step")
  expect status(tab) == "Settled."
}

test "a dangerous step can't be settled" {
  tab = open_tab("/")
  tab.click("Use programmed")
  expect status(tab) == "This can't be settled while a dangerous path is open."
  expect tab.is_disabled("Settle step") and tab.count(css(".proposed .leak")) == 1
  tab.click("Use written")
  expect tab.is_enabled("Settle step") and tab.count(css(".proposed .leak")) == 0
}

test "nor can a dangerous mix of two safe steps" {
  tab = open_tab("/")
  show(tab, 3)
  tab.click("Set V6 open")
  tab.click("Set V7 open")
  expect tab.is_disabled("Settle step")
  expect tab.texts(css(".proposed .at-risk")) == ["Product tank", "Carton filler"]
}

test "switching a valve reopens a settled step, and is listed as an overruling" {
  tab = open_tab("/")
  tab.click("Use written")
  tab.click("Settle step")
  tab.click("Proposed V2, open")
  expect tab.is_disabled("Settle step")
  expect tab.texts(css(".valve-choices li"))[0]
    == "V2 Pasteurizer hot water Open as in both Closed a change"
}

test "a step with no safe version is mended along its leak, or left out" {
  tab = open_tab("/")
  expect not tab.is_visible("Leave out")
  show(tab, 4)
  expect tab.texts(css(".valve-choices b")) == ["V1", "V2", "V4", "V5"]
  tab.click("Leave out")
  expect status(tab) == "Left out of the proposal."
  tab.click("Reopen")
  tab.click("Set V2 open")
  tab.click("Settle step")
  expect status(tab) == "Settled."
}

test "cleaning fluid in the raw milk is a warning, and doesn't stop the step" {
  tab = open_tab("/")
  show(tab, 5)
  tab.click("Proposed V1, closed")
  expect tab.texts(css(".proposed .caution"))
    == ["Cleaning fluid from Rinse tank could reach Raw silo through V8, V10 and V1."]
  expect tab.is_enabled("Settle step")
}

test "a reason stays with its own step" {
  tab = open_tab("/")
  tab.type("Reason", "Bypass is for washing only")
  tab.click("Use written")
  tab.click("Settle step")
  tab.click("Next open step")
  expect tab.texts(css("h2")) == ["Run and fill cartons"] and tab.value("Reason") == ""
  show(tab, 2)
  expect tab.value("Reason") == "Bypass is for washing only"
}
