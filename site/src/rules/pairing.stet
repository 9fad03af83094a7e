// Lines up two step tables by where their liquid goes. The tables number and name their steps
// differently, so names only break a tie, and numbers don't count at all.
import unicode
import ./flow { Flow, Spot }
import ./pair { Pair, Side }
import ./plant { Plant, Step }
import ./verdict

// Two steps whose flows are no more alike than this, in percent, aren't paired.
const least_likeness = 35

// The spots that a step wets, apart from those beside a vessel, which every step wets.
fn wetted(plant: Plant, step: Step) -> Set<Spot> {
  var spots = Set<Spot>()
  for reach in Flow(plant, step.states).reaches {
    for spot, path in reach {
      if path.size > 1 { spots.add(spot) }
    }
  }

  spots
}

// The share of two flows' pipes that carry the same fluid in both, in percent. A pipe counts once,
// however many fluids it has, so that a leak doesn't cost a step its partner.
fn likeness(first: Set<Spot>, second: Set<Spot>) -> Int {
  total = pipe_count(first) + pipe_count(second)
  if total == 0 {
    100
  } else {
    200 * pipe_count(first.filter(spot => second.has(spot))) / total
  }
}

fn pipe_count(spots: Set<Spot>) -> Int { Set.of(spots.map(spot => spot.pipe)).size }

// Tells apart steps with the same flow, such as a rinse before a wash and one after. It's
// under 100.
fn tie_break(first: Step, second: Step) -> Int {
  agreed =
    List.filled_by(first.states.size, i => first.states[i] == second.states[i]).count(it => it)
  has_same_name = unicode.name_key(first.name) == unicode.name_key(second.name)
  90 * agreed / max(first.states.size, 1) + if has_same_name { 5 } else { 0 }
}

// What it's worth to pair each written step with each programmed one. That's 0 if they're too
// unlike, or if it would take a step from one of the pairs to go `around`, or cross one.
fn worths(plant: Plant, written: [Step], programmed: [Step], around: [Pair]) -> List<List<Int>> {
  fixed = around.filter_map(pair => {
    (try written.find(try pair.written), try programmed.find(try pair.programmed))
  })

  theirs = programmed.map(step => wetted(plant, step))
  List.filled_by(written.size, w => {
    step = written[w]
    ours = wetted(plant, step)
    above = fixed.filter(it => it.0 <= w).map(it => it.1).max() else -1
    below = fixed.filter(it => it.0 >= w).map(it => it.1).min() else programmed.size
    List.filled_by(programmed.size, p => {
      if not above < p < below { return 0 }
      margin = likeness(ours, theirs[p]) - least_likeness
      if margin > 0 { 100 * margin + tie_break(step, programmed[p]) } else { 0 }
    })
  })
}

// The most that pairs can be worth in all, from each written and each programmed step onward.
fn best_totals(worth: [List<Int>], programmed_count: Size) -> List<List<Int>> {
  var best = List.filled(worth.size + 1, List.filled(programmed_count + 1, 0))
  for w in reverse 0..worth.size {
    for p in reverse 0..programmed_count {
      best[w][p] = max(worth[w][p] + best[w + 1][p + 1], max(best[w + 1][p], best[w][p + 1]))
    }
  }

  best
}

// For each written step, the position of its partner. Partners come in the order of their table.
fn partners(worth: [List<Int>], programmed_count: Size) -> List<Size?> {
  best = best_totals(worth, programmed_count)
  var found = List<Size?>(), p: Size = 0
  while found.size < worth.size {
    w = found.size
    if p < programmed_count and worth[w][p] > 0 and best[w][p] == worth[w][p] + best[w + 1][p + 1] {
      found.push(p)
      p += 1
    } else if best[w][p] == best[w + 1][p] {
      found.push(none)
    } else {
      p += 1
    }
  }

  found
}

// It leaves room for each pair to go `around`, whose steps stand alone with no pair between them.
pub fn pair_steps(
  plant: Plant,
  written: [Step],
  programmed: [Step],
  around: [Pair] = [],
) -> List<Pair> {
  // Every step of each table is there just once, in its order.
  claim result.filter_map(pair => pair.written) == written
  claim result.filter_map(pair => pair.programmed) == programmed

  partner_of = partners(worths(plant, written, programmed, around), programmed.size)
  var pairs = List<Pair>(), w: Size = 0, p: Size = 0
  while w < written.size or p < programmed.size {
    invariant w <= written.size and pairs.filter_map(pair => pair.written) == written[..w]
    invariant p <= programmed.size and pairs.filter_map(pair => pair.programmed) == programmed[..p]

    if w < written.size and partner_of[w] is none {
      pairs.push(Pair { written: written[w], programmed: none })
      w += 1
    } else if w == written.size or partner_of[w] != p {
      pairs.push(Pair { written: none, programmed: programmed[p] })
      p += 1
    } else {
      pairs.push(Pair { written: written[w], programmed: programmed[p] })
      (w, p) = (w + 1, p + 1)
    }
  }

  pairs
}

// Pairs keep the order of both tables, so a step that has been moved is left without a partner.
// This finds a step of the other table, also unpaired, that has just the same flow.
pub fn stray_twin(plant: Plant, pairs: [Pair], step: Step, other_side: Side) -> Step? {
  strays = pairs.filter(pair => not pair.has_both()).filter_map(pair => pair.step(other_side))
  strays.first_where(stray => verdict.have_same_flow(plant, step.states, stray.states))
}
