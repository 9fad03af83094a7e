import ./helpers { opening, outline, plant_of, small_dairy }
import ./plant { Role }

fn steps(prefix: Str, settings: [List<Int>]) -> List<Step> {
  List.filled_by(settings.size, i => Step {
    number: "{prefix}{i}",
    name: "{prefix}{i}",
    states: opening(settings[i]),
  })
}

fn paired(written: [List<Int>], programmed: [List<Int>]) -> Text {
  outline(pair_steps(small_dairy(), steps("w", written), steps("p", programmed)))
}

const run: List<Int> = [0, 1, 2]
const rinse: List<Int> = [5]

test "steps are paired by their flow, and not by their position" {
  expect paired([run, rinse], [[], run, rinse]) == "-/p0 w0/p1 w1/p2"
  expect paired([[], run, rinse], [[], rinse]) == "w0/p0 w1/- w2/p1"
}

test "a step with a wrong valve still finds its partner" {
  expect paired([run], [[0, 1, 2, 3, 4]]) == "w0/p0"
}

test "steps with nothing in common aren't paired" { expect paired([run], [rinse]) == "w0/- -/p0" }

test "the valves decide between steps whose fluids go to the same pipes" {
  expect paired([[6]], [[5], [6], [5]]) == "-/p0 w0/p1 -/p2"
}

test "steps that have changed places aren't passed off as being in order" {
  expect paired([run, rinse], [rinse, run]) == "w0/- w1/p0 -/p1"
}

test "a filler's milk counts as a product tank's does" {
  plant = plant_of(3, [(:shutoff, 0, 1), (:shutoff, 0, 2)], [(each(Role.product, :filler), 0)])
  one_way = Step { number: "w", name: "", states: [:open, :closed] }
  other_way = Step { number: "p", name: "", states: [:closed, :open] }
  expect outline(pair_steps(plant, [one_way], [other_way])) == "w/- -/p"
}

test "either table may be empty" {
  expect paired([], []) == ""
  expect paired([run], []) == "w0/-"
  expect paired([], [run]) == "-/p0"
}

test "pairs neither cross nor take from one that they're to go around" {
  (written, programmed) = (steps("w", [run, rinse]), steps("p", [rinse, run, rinse]))
  (w, p, rows) = each(
    (0, 1, "w0/- -/p0 -/p1 w1/p2"),
    (0, 2, "w0/- w1/- -/p0 -/p1 -/p2"),
    (1, 2, "-/p0 w0/p1 w1/- -/p2"),
    (1, 1, "w0/- w1/- -/p0 -/p1 -/p2"),
  )

  around = Pair { written: written[w], programmed: programmed[p] }
  expect outline(pair_steps(small_dairy(), written, programmed, around: [around])) == rows
}

// Tries every way to pair the rows from `w` on with the columns from `p` on.
fn most_worth(worth: [List<Int>], w: Int, p: Int) -> Int {
  if w == worth.size or p == worth[w].size { return 0 }
  skipped = max(most_worth(worth, w + 1, p), most_worth(worth, w, p + 1))
  max(skipped, worth[w][p] + most_worth(worth, w + 1, p + 1))
}

type SomeWorth = Int where 0 <= it <= 4

test "no other pairing in order is worth more" (grid: [[SomeWorth; 4]; 5]) {
  worth = grid.map(row => row.map(cell => Int(cell)))
  var total = 0, last = -1
  for w, partner in partners(worth, 4) {
    p = partner else continue
    expect p > last and worth[w][p] > 0
    (total, last) = (total + worth[w][p], p)
  }

  expect total == most_worth(worth, 0, 0)
}
