import test_tabs { BrowserTab, css, open_tab, wait }

with test_tabs

fn zoomed_in() -> BrowserTab {
  tab = open_tab("/")
  tab.resize(1440, 900)
  tab.click(css("[data-side=written] [aria-label='Zoom in']"))
  wait(1s)
  tab
}

fn drawn_widths(tab: BrowserTab) -> List<F64> {
  tab.bounding_boxes(css(".diagram")).map(box => box.width.round())
}

test "the three diagrams zoom together, and their valves can still be clicked" {
  tab = zoomed_in()
  frame = tab.bounding_box(css(".proposed .viewport")).width
  expect drawn_widths(tab) == List.filled(3, (2.0 * frame).round())
  tab.click("Proposed V3, closed")
  expect tab.is_visible("Proposed V3, open")
}

test "a drag moves all the diagrams, and switches no valve that it starts or ends on" {
  tab = zoomed_in()
  before = tab.bounding_box("Written V3, closed").x
  tab.drag("Proposed V3, closed", "Proposed V4, open")
  tab.drag(css(".proposed .pasteurizer rect"), "Proposed V4, open")
  wait(1s)
  expect tab.bounding_box("Written V3, closed").x > before
  expect tab.is_disabled("Undo")
}

test "switching a valve twice in a hurry doesn't zoom" {
  tab = open_tab("/")
  before = drawn_widths(tab)
  tab.double_click("Proposed V3, closed")
  wait(1s)
  expect drawn_widths(tab) == before and tab.is_enabled("Undo")
}
