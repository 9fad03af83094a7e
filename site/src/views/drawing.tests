import ../files/study
import ../rules/danger

test "a leak is traced along the pipes, and down no side branch" {
  sample = study.read(study.sample)
  states = sample.programmed[2].states
  points = trace(sample.plant, states, danger.leaks(sample.plant, states)[0])
  expect points.map(point => "{point.x}:{point.y}").join(" ")
    == "2:6 5:6 8:6 8:1 11:1 19:1 22:1 22:6 25:6 27:6 30:6"
}

test "each run of a pipe is a line of its own" {
  runs: List<List<Point>> = [
    [Point { x: 0, y: 1 }, Point { x: 2, y: 1 }],
    [Point { x: 1, y: 1 }, Point { x: 1, y: 3 }],
  ]
  expect outline(runs) == "M0 24L48 24M24 24L24 72"
}
