import random { Rng }
import ./helpers {
  at_risk, opening, plant_of, residues, small_dairy, soaked, soaked_from, some_plant, some_setting,
  washed_out,
}
import ./plant { ValveKind, positions }

fn stages_of(steps: [List<Int>], repeats: Bool = false) -> List<Stage> {
  follow(small_dairy(), steps.map(open => opening(open)), repeats)
}

fn holding(stage: Stage, fluid: Fluid) -> List<Size> {
  positions(7).filter(pipe => stage.held.has(Spot { pipe, fluid }))
}

fn counts(stages: [Stage]) -> List<Int> { stages.map(stage => Int(stage.carry_overs.size)) }

const run: List<Int> = [0, 1, 2]
const wash: List<Int> = [6]

test "pipes start clean, and a sequence may have no steps" {
  expect stages_of([wash]) == [Stage {}] and stages_of([], repeats: true) == []
}

test "a wash leaves cleaning fluid, which the next step could carry to the product" {
  stages = stages_of([wash, run])
  expect holding(stages[1], :cleaning) == [1, 2, 4, 6] and holding(stages[1], :raw) == [0]
  expect stages[1].carry_overs.map(it => (it.fluid, it.target.name)) == [(:cleaning, "product")]
}

test "the first step follows the last only if the sequence repeats" {
  expect counts(stages_of([run, wash])) == [0, 0]
  stages = stages_of([run, wash], repeats: true)

  // The wash is cold, so it moves leftover raw milk past the pasteurizer too.
  expect stages[0].carry_overs.map(it => (it.fluid, it.run)) == [(:raw, 2), (:cleaning, 2)]
}

test "leftover raw milk is treated if it has to go through a hot pasteurizer" {
  expect counts(stages_of([[0, 1], [1, 2]])) == [0, 0]
  expect counts(stages_of([[0, 1], [2]])) == [0, 1]
}

test "a dangerous step has no carry-over, and leaves nothing in the product's own pipe" {
  stages = stages_of([wash, [6, 2], [], [2]])
  expect counts(stages) == [0, 0, 0, 1] and not holding(stages[2], :cleaning).has(3)
}

test "a leftover is followed for as many runs as it takes" {
  valves = List.filled_by(80, i => (ValveKind.shutoff, Size(i), Size(i + 1)))
  line = plant_of(81, valves, [(:cleaning, 0), (:product, 80)])

  // The steps open the valves from the product back, so each run moves the fluid on by one pipe.
  steps = List.filled_by(80, step => {
    List.filled_by(80, valve => if valve == 79 - step { State.open } else { :closed })
  })

  expect counts(follow(line, steps, false)).sum() == 0
  [found] = follow(line, steps, true).flat_map(stage => stage.carry_overs) else panic("just one")
  expect found.run == 80 and found.trail.waits.map(wait => wait.pipe) == positions(80)[1..]
}

// Lives through the trail a step at a time, and returns the pipe where it waits as step `end`
// begins.
fn retraced(plant: Plant, steps: [List<State>], found: CarryOver, end: Int) -> Size {
  (trail, fluid) = (found.trail, found.fluid)
  (first, tank) = (trail.waits[0], plant.vessels[trail.tank])
  expect tank.role is :raw | :cleaning
  expect soaked(plant, steps[first.step], tank).has((first.pipe, fluid))
  expect first.step + trail.age == (found.run - 1) * steps.size + end

  // A move may be made in any run, so this has each wait that the leftover could have got to.
  var places = Set.of([0])
  for time in first.step + 1..first.step + trail.age {
    step = time % steps.size
    for at in places.keys() {
      reach = soaked_from(plant, steps[step], (trail.waits[at].pipe, fluid))
      if trail.waits.get(at + 1) is some(next)
          and next.step == step
          and reach.has((next.pipe, fluid)) {
        places.add(at + 1)
      }
    }

    cleared = washed_out(plant, steps[step])
    places.retain(at => not cleared.has((trail.waits[at].pipe, fluid)))
  }

  expect places.has(trail.waits.size - 1)
  trail.waits[trail.waits.size - 1].pipe
}

fn some_sequence(edit rng: Rng) -> (Plant, List<List<State>>, Bool) {
  plant = some_plant(edit rng)
  var steps = List<List<State>>()
  for _ in 0..rng.between(1, 24) {
    // Most settings are dangerous, and those have no carry-over, so few of them are kept.
    states = some_setting(edit rng, plant, 0.3)
    if steps.size < 6 and (danger.is_safe(plant, states) or rng.chance(0.05)) { steps.push(states) }
  }

  (plant, steps, rng.chance(0.5))
}

test "leftovers and carry-overs match a slow model, with trails that are real and shortest" (
  seed: u32,
) {
  var rng = random.new(seed)
  (plant, steps, repeats) = some_sequence(edit rng)
  expected = residues(plant, steps, repeats)
  for at, stage in follow(plant, steps, repeats) {
    held = stage.held.map((spot, trail) => ((spot.pipe, spot.fluid), trail.length()))
    expect Map.of_pairs(held) == expected[at]
    expect stage.carry_overs.map(it => (it.target, it.fluid, it.trail.length()))
      == at_risk(plant, steps[at], expected[at])
    for found in stage.carry_overs {
      pipe = retraced(plant, steps, found, at)
      expect soaked_from(plant, steps[at], (pipe, found.fluid))
        .has((found.target.pipe, found.fluid))
    }
  }
}

test "those sequences often have a carry-over, and some are moved or take a later run" {
  found = positions(200).flat_map(seed => {
    var rng = random.new(seed)
    (plant, steps, repeats) = some_sequence(edit rng)
    follow(plant, steps, repeats).flat_map(stage => stage.carry_overs)
  })

  expect found.size >= 50
  expect found.count(it => it.trail.waits.size > 1) >= 5 and found.count(it => it.run > 1) >= 5
}
