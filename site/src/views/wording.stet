// The sentences in which the page says what it has found.
import ../rules/danger { Leak }
import ../rules/flow { Flow, Spot }
import ../rules/leftovers { CarryOver, Course }
import ../rules/pair { Pair, Side }
import ../rules/plant { Fluid, Plant, State, Step, positions }
import ../rules/proposal { Change, Place }
import ../rules/verdict { Verdict }
import ../rules/warning { Mention }

// "V1", "V1 and V2", or "V1, V2 and V3".
pub fn listed(items: [Text], joiner: Str = "and") -> Text {
  last = items.last() else return ""
  if items.size == 1 { last } else { "{items[..items.size - 1].join(", ")} {joiner} {last}" }
}

pub fn tags(plant: Plant, valves: [Size], joiner: Str = "and") -> Text {
  listed(valves.map(valve => plant.valves[valve].tag), joiner)
}

pub fn capitalized(words: Str) -> Text { words.first_bytes(1).upper_ascii() + words[1..] }

// "2 / 20", or "2 / –" for a step that's only written.
pub fn numbers(pair: Pair) -> Text {
  Side.all.map(side => pair.step(side)?.number else "–").join(" / ")
}

// The first ten are named, and the rest are counted.
pub fn pairs_listed(pairs: [Pair]) -> Text {
  var named = first_ten(pairs).map(numbers)
  if pairs.size > named.size { named.push("{pairs.size - named.size} more") }
  listed(named)
}

// An added step has neither a pair nor a verdict.
pub fn verdict_label(pair: read Pair?, found: Verdict?) -> Str {
  known = found else return "Added"
  match known {
    :dangerous => "Dangerous"
    :different => "Flow differs"
    :heat_differs => "Heat differs"
    :unpaired => if pair?.written is none { "Only programmed" } else { "Only written" }
    :harmless => "Harmless"
    :same => "Same"
  }
}

pub fn summary(plant: Plant, steps: read Pair?, judged: Verdict?) -> Text {
  (some(pair), some(found)) =
    (steps, judged) else return "This step was added in the review, and neither table has it."
  disputed = pair.disputed()
  valves = if not pair.has_both() {
    if pair.written is none {
      "This programmed step has no written partner"
    } else {
      "This written step has no programmed partner"
    }
  } else if disputed.is_empty() {
    "The tables agree on every valve"
  } else {
    "The tables disagree on {tags(plant, disputed)}"
  }

  match found {
    :dangerous => "{valves}, and {who_endangers(plant, pair)} a path to finished product."
    :different => match flush_sentences(plant, pair) {
      [] => "{valves}, which changes where liquid could flow."
      sentences => "{valves}, which changes what's flushed. {sentences.join(" ")}"
    }
    :heat_differs => "{valves}, which changes the heat. {heat_sentences(plant, pair).join(" ")}"
    :harmless => "{valves}, but each liquid could reach exactly the same pipes."
    :same | :unpaired => "{valves}."
  }
}

fn heat_sentences(plant: Plant, pair: Pair) -> List<Text> {
  (some(written), some(programmed)) = (pair.written, pair.programmed) else return []
  verdict.heat_differences(plant, written.states, programmed.states).map(valve => {
    hot = if written.states[valve] is :open { Side.written } else { :programmed }
    "The hot water valve {plant.valves[valve].tag} is open in the {hot.name} table, and closed in the {hot.other().name} one."
  })
}

// A fluid is named only if the other one isn't cleared from the same pipes.
fn flush_sentences(plant: Plant, pair: Pair) -> List<Text> {
  var sentences = List<Text>()
  for side in Side.all {
    extra = pair.only_flushed(plant, side)
    var pipes = Map<Text, List<Text>>()
    for pipe, it in plant.pipes {
      what = match Fluid.all.filter(fluid => extra.has(Spot { pipe, fluid })) {
        [] => continue
        [fluid] => "{fluid.label} from "
        else => ""
      }

      pipes.get_or_insert(what, []).push(it.name)
    }

    for what, names in pipes {
      sentences.push("Only the {side.name} step flushes {what}{listed(names)}.")
    }
  }

  sentences
}

fn who_endangers(plant: Plant, pair: Pair) -> Str {
  (some(written), some(programmed)) = (pair.written, pair.programmed) else return "it opens"
  if danger.is_safe(plant, written.states) { return "the programmed step opens" }
  if danger.is_safe(plant, programmed.states) { "the written step opens" } else { "both open" }
}

// There's a leak for each source and each target that it could reach, so there may be thousands.
pub fn first_ten<T>(findings: [T]) -> [T] { findings[..min(findings.size, 10)] }

fn with_rest_counted(take sentences: List<Text>, total: Size) -> List<Text> {
  rest = total - sentences.size
  if rest > 0 { sentences.push("And {rest.with_commas()} more like these.") }
  sentences
}

pub fn leak_sentences(plant: Plant, states: [State], leaks: [Leak]) -> List<Text> {
  with_rest_counted(first_ten(leaks).map(leak => leak_sentence(plant, states, leak)), leaks.size)
}

fn leak_sentence(plant: Plant, states: [State], leak: Leak) -> Text {
  stops = flow.valves_along(plant, states, leak.path).map(at => {
    valve = plant.valves[at]
    if valve.kind is :shutoff { return copy valve.tag }
    if states[at] is :closed { "the cold pasteurizer" } else { "the pasteurizer" }
  })

  way = if stops.is_empty() { "with no valve between them" } else { "through {listed(stops)}" }
  "{capitalized(leak.fluid.label)} from {leak.source.name} could reach {leak.target.name} {way}."
}

pub fn carry_over_sentences(plant: Plant, course: Course, step: Step) -> List<Text> {
  found = course.stage_of(step)?.carry_overs else return []
  sentences = first_ten(found).map(it => carry_over_sentence(plant, course.steps, it))
  with_rest_counted(sentences, found.size)
}

fn carry_over_sentence(plant: Plant, steps: [Step], found: CarryOver) -> Text {
  (first, later) = (found.trail.waits[0], found.trail.waits[1..])
  source = "{plant.vessels[found.trail.tank].name} in {step_label(steps[first.step])}"
  moves = later.map(it => "by {step_label(steps[it.step])} to {plant.pipes[it.pipe].name}")
  moved = if moves.is_empty() { "" } else { ", and was moved {moves.join(", then ")}" }
  when = if found.run == 1 { "" } else { " That takes until run {found.run}." }
  "{capitalized(found.fluid.label)} that left {source} could reach {found.target.name}. It waited in {plant.pipes[first.pipe].name}{moved}.{when}"
}

// "step 7 (Caustic wash)", or "step 7" if it has no other name.
pub fn step_label(step: Step) -> Text {
  if step.name == "Step {step.number}" {
    "step {step.number}"
  } else {
    "step {step.number} ({step.name})"
  }
}

pub fn mention_sentence(plant: Plant, mention: Mention) -> Text {
  column = if mention.title.is_empty() {
    "Column {mention.column + 1}"
  } else {
    "The {mention.title} column"
  }

  "{column} names {tags(plant, mention.valves)}, which this step leaves closed: “{mention.cell}”."
}

// Where liquid could go in one flow and not in the other. Vessels with the same story share it.
pub fn extra_reach(plant: Plant, ours: Flow, theirs: Flow) -> List<Text> {
  var sources = Map<(Fluid, Text), List<Text>>()
  for i, vessel in plant.vessels {
    extra = ours.reaches[i].keys().filter(spot => not theirs.reaches[i].has(spot))
    for fluid in Fluid.all {
      pipes = extra.filter(spot => spot.fluid == fluid).map(spot => plant.pipes[spot.pipe].name)
      if not pipes.is_empty() {
        sources.get_or_insert((fluid, listed(pipes)), []).push(vessel.name)
      }
    }
  }

  sources.map(
    ((fluid, pipes), names) => "Only here, {fluid.label} from {listed(names)} could reach {pipes}."
  )
}

pub fn change_sentence(plant: Plant, change: Change) -> Text {
  match change {
    :set_valves(step, moved) => "In step {step.number}, {step.name}: {instructions(plant, moved)}."
    :remove(step) => "Remove step {step.number}, {step.name}."
    :add(name, place, states) => "{place_words(place)}, add {name}, with {setting(plant, states)}."
  }
}

pub fn setting(plant: Plant, states: [State]) -> Text {
  open = positions(states.size).filter(valve => states[valve] is :open)
  if open.is_empty() { "every valve closed" } else { "only {tags(plant, open)} open" }
}

fn place_words(place: Place) -> Text {
  match place {
    :start => "At the start"
    :after(step) => "After step {step.number}"
    :after_added => "After the step just added"
  }
}

// "close V6 and V7", or "close V8; open V9".
fn instructions(plant: Plant, moved: [(Size, State)]) -> Text {
  var clauses = List<Text>()
  for (state, verb) in [(State.closed, "close"), (State.open, "open")] {
    valves = moved.filter(move => move.1 == state).map(move => move.0)
    if not valves.is_empty() { clauses.push("{verb} {tags(plant, valves)}") }
  }

  clauses.join("; ")
}
