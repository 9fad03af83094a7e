import random
import test_tabs { BrowserTab, css, open_tab, role }
import ../files/diagram
import ../files/helpers { file_of, some_diagram }
import ../files/study

fn sample_names() -> List<Text> { study.read(study.sample).plant.pipes.map(pipe => pipe.name) }

const sheets = [".sheet[data-side=written]", ".sheet[data-side=programmed]", ".proposed"]

fn names_shown(tab: BrowserTab) -> List<List<Text>> {
  sheets.map(sheet => tab.texts(css("{sheet} .pipe-name")))
}

test "the switch names each pipe once on each diagram, from step to step" with test_tabs {
  tab = open_tab("/")
  switch = role(:switch, "Pipe names")
  expect not tab.is_checked(switch) and names_shown(tab) == [[], [], []]
  tab.press_in(switch, "space")
  expect sample_names().size == 14 and names_shown(tab) == List.filled(3, sample_names())

  // The page's own keys still work while the switch has the focus.
  tab.press("j")
  expect tab.texts(css("h2")) == ["Run and fill cartons"]
  for target in [css("#row-8"), "Proposal", "Compare", css("#row-0")] { tab.click(target) }
  expect tab.is_checked(switch) and names_shown(tab) == List.filled(3, sample_names())
  tab.click(switch)
  expect names_shown(tab) == [[], [], []]
}

test "on the sample, no name covers a valve, a vessel or another label" with test_tabs {
  set_time_limit(120s)
  tab = open_tab("/")
  tab.resize(1280, 800)
  tab.click("Pipe names")

  // This ticks some valves, and gives the pasteurizer its longer label.
  for label in ["Use written", "Proposed V2, open"] { tab.click(label) }
  for sheet in sheets {
    frame = tab.bounding_box(css("{sheet} .diagram"))
    names = tab.bounding_boxes(css("{sheet} .pipe-name text"))
    parts = tab.bounding_boxes(css("{sheet} :is(.valve, .vessel, .pasteurizer) > :not(title)"))
    expect names.size == 14 and parts.size > 60
    for i, name in names {
      expect (parts + names[..i]).filter(other => other.overlaps(name)) == []
      expect name.x >= frame.x and name.x + name.width <= frame.x + frame.width
      expect name.y >= frame.y and name.y + name.height <= frame.y + frame.height
    }
  }
}

fn are_touching(a: Frame, b: Frame) -> Bool {
  a.left <= b.left + b.width
    and b.left <= a.left + a.width
    and a.top <= b.top + b.height
    and b.top <= a.top + a.height
}

test "on any diagram, each name is joined to its own pipe by a short line" (seed: u64) {
  var rng = random.new(seed)
  plant = diagram.read(file_of(some_diagram(edit rng, 3, 3)))
  names = place(plant)
  expect names.map(name => name.text) == plant.pipes.map(pipe => pipe.name)
  for i, name in names {
    expect are_touching(name.leader, name.box)
      and max(name.leader.width, name.leader.height) < 2 * unit
    expect layout.segments(plant.pipes[i]).any(it => are_touching(segment_box(it), name.leader))
  }
}
