import test_tabs { BrowserTab, css, open_tab }
import ../files/study
import ./helpers { finish_sample }

with test_tabs

// The valves that each step of the finished sample opens, worked out by hand.
const expected: List<Text> = [
  "V12 V14",
  "V1 V2 V3 V12",
  "V1 V2 V4 V5 V12",
  "V1 V2 V4 V5 V12 V15",
  "V3 V8 V10 V12",
  "V4 V8 V10 V12 V14",
  "V2 V4 V9 V10 V12 V14",
  "V6 V7 V9 V10 V12 V14",
  "V9 V11 V13 V14",
  "V4 V8 V10 V12 V14",
]

fn tags_where(is_wanted: fn(Int) -> Bool) -> Text {
  List.filled_by(15, i => i + 1).filter(is_wanted).map(number => "V{number}").join(" ")
}

fn cells_matching(tab: BrowserTab, step: Int, selector: Str) -> Text {
  tags_where(
    number => tab.count(css("tr[aria-rowindex='{step + 1}'] > :nth-child({number + 3}) {selector}"))
      == 1
  )
}

test "a draft shows no states for an open step, and can't be downloaded" {
  tab = open_tab("/")
  tab.click("Settle 3 matching steps")
  tab.click("Proposal")
  expect tab.is_visible("Draft, with 8 steps still to decide.")
  expect tab.is_disabled("Download CSV") and tab.is_disabled("Print")
  expect tab.count(css(".sequence .state")) == 3 * 15 and tab.count(css(".sequence .badge")) == 8
  tab.click("Go to the first")
  expect tab.texts(css("h2")) == ["Standby"]
}

test "the table has each step's valves as they were settled" {
  set_time_limit(120s)
  tab = open_tab("/")
  finish_sample(tab)
  expect tab.count(css(".standing.ready")) == 1
  expect List.filled_by(10, i => cells_matching(tab, i + 1, "[aria-label=open]")) == expected
  expect List.filled_by(10, i => cells_matching(tab, i + 1, ".valve-body:not(.closed)")) == expected
  expect cells_matching(tab, 4, ".decided") == "V6 V7"
  expect tab.texts(css("tr[aria-rowindex='9'] > *"))[..3] == ["8", "Wash the bypass", "8 / –"]
}

test "each table is told what to change" {
  tab = open_tab("/")
  finish_sample(tab)
  expect tab.texts(css(".changes[data-side=written] li")) == [
    "In step 1, Standby: open V14.",
    "In step 4, Run and fill cartons: close V7.",
    "In step 9, Wash transfer line: close V5.",
  ]
  expect tab.texts(css(".changes[data-side=programmed] li")) == [
    "In step 30, FWD_FLOW: close V6 and V7.",
    "In step 40, RUN_FILL: close V6.",
    "Remove step 45, TOP_UP.",
    "In step 60, CIP_PRE: open V12.",
    "In step 70, CIP_CAUSTIC: close V8; open V9.",
    "After step 70, add Wash the bypass, with only V6, V7, V9, V10, V12 and V14 open.",
  ]
}

test "the download is the same sequence, as a step table" {
  tab = open_tab("/")
  finish_sample(tab)
  tab.click("Download CSV")
  file = tab.downloads()[0]
  steps = step_table.read(study.read(study.sample).plant, file.text()).steps
  expect file.name == "proposed-sequence.csv"
  expect steps.map(step => tags_where(number => step.states[number - 1] is :open)) == expected
  expect (steps[4].number, steps[4].name) == ("5", "Flush to divert")
}

test "reopening a step makes the proposal a draft again" {
  tab = open_tab("/")
  finish_sample(tab)
  tab.click("Caustic wash")
  tab.click("Reopen")
  tab.click("Proposal")
  expect tab.is_visible("Draft, with 1 step still to decide.") and tab.is_disabled("Download CSV")
}

test "the record says what was found in each difference, and what was decided" {
  tab = open_tab("/")
  tab.type("Reason", "The bypass is for washing only")
  finish_sample(tab)
  expect tab.texts(css(".entry strong")) == [
    "Settled as programmed.",
    "Settled as written.",
    "Settled with V6 closed and V7 closed.",
    "Left out.",
    "Settled as written.",
    "Settled as written.",
    "Settled as written.",
    "Settled as programmed.",
  ]
  expect tab.texts(css(".record > :nth-child(2) :is(.was-dangerous, blockquote)")) == [
    "As programmed: Raw milk from Raw silo could reach Product tank through V1, V6, V7 and V5.",
    "The bypass is for washing only",
  ]
  expect tab.count(css(".record .diagram")) == 7 and tab.count(css(".record .leak")) == 0
}

test "a matching step is on the record if it was overruled, and a warning goes with it" {
  tab = open_tab("/")
  tab.click(css("#row-5"))
  tab.click("Proposed V1, closed")
  tab.click("Settle step")
  tab.click("Proposal")
  expect tab.texts(css(".entry :is(strong, mark)")) == [
    "Settled with V1 open.",
    "Warning: Cleaning fluid from Rinse tank could reach Raw silo through V8, V10 and V1.",
  ]
}
