// Follows each kind of warning from the files to the record.
import test_tabs { BrowserTab, css }
import ../files/step_table
import ../files/study
import ../rules/plant { positions }
import ./helpers { open_with, tables }

with test_tabs

fn cautions(tab: BrowserTab, side: Str) -> List<Text> {
  tab.texts(css(".sheet[data-side={side}] .caution"))
}

const pulse = "Step,Open,Notes\n1,V1 V2 V4 V5 V6,V7 (pulse)"
const no_pulse = "Step,Open\n1,V1 V2 V4 V5 V6"
const pulse_warning = "The Notes column names V7, which this step leaves closed: “V7 (pulse)”."

test "a closed valve that's named in the notes is a warning, and stays closed" {
  tab = open_with(tables(pulse, no_pulse))
  expect tab.texts(css(".step .verdict")) == ["Same"]
  expect cautions(tab, "written") == [pulse_warning] and cautions(tab, "programmed") == []
  tab.click("Settle step")
  tab.click("Load files")
  expect tab.texts(css(".reading .caution")) == ["Warning in step 1: {pulse_warning}"]
  tab.click("Proposal")
  expect tab.texts(css(".entry mark")) == ["Warning, as written: {pulse_warning}"]
  tab.click("Download CSV")
  states =
    step_table.read(study.read(study.sample).plant, tab.downloads()[0].text()).steps[0].states
  expect positions(15).filter(valve => states[valve] is :open).map(at => at + 1) == [1, 2, 4, 5, 6]
}

test "a Pulsed column may name several valves, in either case" {
  tab = open_with(
    tables("Step,Open,Pulsed\n1,V1 V2 V4 V5 V12,v6 and V7 (5 s)", "Step,Open\n1,V1 V2 V4 V5 V12")
  )
  expect tab.texts(css(".step .verdict")) == ["Same"]
  expect cautions(tab, "written")
    == ["The Pulsed column names V6 and V7, which this step leaves closed: “v6 and V7 (5 s)”."]
}

test "a note may name an open valve, or something that only starts like a closed one" {
  tab = open_with(
    tables(
      "Step,Open,Notes\n1,V1 V2 V4 V5 V12,Open V12 slowly as in form V70",
      "Step,Open\n1,V1 V2 V4 V5 V12",
    )
  )
  expect tab.count(css(".caution")) == 0 and tab.is_enabled("Settle 1 matching step")
}
