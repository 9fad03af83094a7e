import random
import ../files/diagram
import ../files/helpers { Mark, file_of, some_diagram }
import ../files/study
import ../rules/danger

test "a leak is traced along the pipes, and down no side branch" {
  sample = study.read(study.sample)
  states = sample.programmed[2].states
  points = trace(sample.plant, states, danger.leaks(sample.plant, states)[0])
  expect points.map(point => "{point.x}:{point.y}").join(" ")
    == "2:6 5:6 8:6 8:1 11:1 19:1 22:1 22:6 25:6 27:6 30:6"
}

test "each run of a pipe is a line of its own" {
  runs: List<List<Point>> = [
    [Point { x: 0, y: 1 }, Point { x: 2, y: 1 }],
    [Point { x: 1, y: 1 }, Point { x: 1, y: 3 }],
  ]
  expect outline(runs) == "M0 24L48 24M24 24L24 72"
}

test "a leak's line stays on the pipes, and goes through no closed valve" (seed: u64) {
  var rng = random.new(seed)
  marks = some_diagram(edit rng, 4, 3)
  plant = diagram.read(file_of(marks))
  var states = List<State>()
  for _ in plant.valves {
    states.push(if rng.chance(0.7) { :open } else { :closed })
  }

  inks = marks.filter(mark => mark.kind == "pipe").map(mark => mark.inked())
  for leak in danger.leaks(plant, states) {
    line = Mark { kind: "leak", name: "", points: trace(plant, states, leak) }.inked()
    expect line.first() == leak.source.at and line.last() == leak.target.at
    for i in 1..line.size {
      expect inks.any(ink => ink.has(line[i - 1]) and ink.has(line[i]))
    }

    // The sentence names the valves that the line goes through, in the same order.
    passed = line.filter_map(point => plant.valves.find_where(valve => valve.at == point))
    expect passed == flow.valves_along(plant, states, leak.path)
    expect passed.all(at => states[at] is :open or plant.valves[at].kind is :pasteurizer)
  }
}
