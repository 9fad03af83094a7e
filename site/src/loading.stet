// What loading other files makes of the work, and what that costs the engineer.
import ./files/diagram
import ./files/study { Documents, Study }
import ./lineup { Lineup }
import ./rules/addition { Addition, carried, is_only_opened }
import ./rules/pair { Pair }
import ./rules/plant { Plant }
import ./rules/regrouping
import ./rules/review { Review }
import ./rules/ruling { PairRuling }
import ./work { Work }

// The work `before` and `after` a load. It was done on `old_plant`, in the rows that were `shown`,
// and goes on in the new `rows`. If the valves have changed, there are none for it to go on in.
pub type Load {
  before: Work,
  old_plant: Plant?,
  shown: List<Pair>,
  loaded: Study,
  rows: List<Pair>,
  pub readonly after: Work,
}
  claim @after.repeats == @before.repeats
  claim has_other_valves(@old_plant, @loaded.plant)
    or @rows == Lineup(@loaded, around: @after.pairs_around).rows(@after.kept_apart, @after.by_hand)

  // On a changed diagram each ruling has to be made again, and with other valves it means nothing.
  claim {
    left = @before.rulings.filter(it => outlasts(it, @shown, @rows))
    if @old_plant == @loaded.plant {
      @after.rulings == left and @after.kept_apart == @before.kept_apart
    } else if has_other_valves(@old_plant, @loaded.plant) {
      @after.rulings.is_empty()
    } else {
      @after.rulings == left.map(it => PairRuling { ..it, status: :open })
    }
  }

  // Nothing is saved on a row that's new, so it starts afresh, or on one that has gone.
  claim every it in @after.rulings { @rows.has(it.pair) == @shown.has(it.pair) }

  // On the same diagram, a row that's still there keeps its ruling.
  claim every it in @before.rulings {
    if @old_plant == @loaded.plant and @shown.has(it.pair) and @rows.has(it.pair) {
      @after.rulings.has(it)
    }
  }

  // An added step goes with its row too.
  claim if @old_plant == @loaded.plant {
    is_only_opened(@after.additions, @before.additions.filter(it => it.row_in(@rows) is not none))
  } else {
    every it in @after.additions { not it.is_settled }
  }

  // Loading makes no pair by hand, and other valves clear them all.
  claim every pair in @after.by_hand {
    @before.by_hand.has(pair) and not has_other_valves(@old_plant, @loaded.plant)
  }

spec fn has_other_valves(before: Plant?, now: Plant) -> Bool {
  before is some(was) and was.valves.map(it => it.tag) != now.valves.map(it => it.tag)
}

// There's no review while a saved file has to be mended.
pub fn Load.new(saved: Work, review: read Review?, documents: Documents) -> Load {
  claim if succeeds {
    result.loaded == study.read(documents)
      and result.after.documents == documents
      and result.old_plant == plant_of(saved)
      and (result.before, result.shown) == starting_point(saved, review)
  }

  (before, shown) = starting_point(saved, review)
  (old_plant, loaded) = (plant_of(saved), study.read(documents))
  (paired, rows) = if old_plant is some(known) and not have_same_valves(known, loaded.plant) {
    (Work { documents, repeats: before.repeats }, List<Pair>())
  } else {
    paired_in(Work { ..before, documents }, loaded)
  }

  var rulings = before.rulings.filter(it => outlasts(it, shown, rows))
  var additions = carried(before.additions.filter(it => stays(it, rows)), shown, rows)
  if old_plant != loaded.plant {
    rulings = rulings.map(it => PairRuling { ..it, status: :open })
    additions = additions.map(it => it.opened())
  }

  Load { before, old_plant, shown, loaded, rows, after: Work { ..paired, rulings, additions } }
}

// The work, and the rows that she has in front of her or had when the files could last be read.
fn starting_point(saved: Work, review: read Review?) -> (Work, List<Pair>) {
  if review is some(it) { (saved.anchored(it), it.pairs()) } else { (saved, last_shown(saved)) }
}

// The rows that were showing, as far as the saved work tells. Each decision and each unpairing
// saves a ruling on every row, and each pair made by hand is saved too.
fn last_shown(saved: Work) -> List<Pair> {
  ruled_on = saved.rulings.map(it => it.pair) + saved.by_hand
  known = ruled_on.flat_map(pair => if saved.kept_apart.has(pair) { pair.halves() } else { [pair] })
  whole = known.filter(pair => pair.has_both())
  Set.of(known)
    .keys()
    .filter(pair => pair.has_both() or not whole.any(it => it.shares_a_step(pair)))
}

// It's none for a diagram that was saved before the reader became as strict as it is now.
fn plant_of(saved: Work) -> Plant? {
  diagram.read(saved.documents.diagram.text) catch _ { none }
}

fn have_same_valves(first: Plant, second: Plant) -> Bool {
  first.valves.map(valve => valve.tag) == second.valves.map(valve => valve.tag)
}

// The work with just the pairs made by hand that outlast loading, and its new rows. The page pairs
// around hers only if its own pairs leave no room for them, since that could move its own.
fn paired_in(take work: Work, loaded: Study) -> (Work, List<Pair>) {
  by_hand = regrouping.surviving(work.by_hand, loaded.written, loaded.programmed)
  own = Lineup(loaded)
  own_rows = own.rows(work.kept_apart, [])
  if by_hand.all(pair => regrouping.can_join(own_rows, pair)) {
    rows = own.rows(work.kept_apart, by_hand)
    return (Work { ..work, by_hand, pairs_around: [] }, rows)
  }

  rows = Lineup(loaded, around: by_hand).rows(work.kept_apart, by_hand)
  (Work { ..work, by_hand, pairs_around: by_hand }, rows)
}

// A ruling goes with its row. One that's out of sight is kept while its steps stay as they were,
// unless it would come back into sight by itself.
fn outlasts(ruling: PairRuling, before: [Pair], after: [Pair]) -> Bool {
  pair = ruling.pair
  before.has(pair) == after.has(pair) and pair.has_steps_in(before) and pair.has_steps_in(after)
}

fn stays(addition: Addition, rows: [Pair]) -> Bool { addition.row_in(rows) is not none }

// `steps` counts those whose decision or reason would be lost, even if that's `out_of_sight`, the
// added ones that would be `removed`, which are named, and the pairs made by hand that would be
// `unpaired`.
pub data Cost { steps: Int, out_of_sight: List<Pair>, removed: List<Text>, unpaired: List<Pair> }

pub fn Load.cost(self) -> Cost {
  worked_on = @before.rulings.filter(it => it.status is not :open or not it.reason.is_blank())
  lost = worked_on.filter(it => not @after.rulings.has(it)).map(it => it.pair)
  unpaired = @before.by_hand.filter(pair => not @after.by_hand.has(pair))
  out_of_sight = lost.filter(pair => not @shown.has(pair) and pair.has_steps_in(@shown))

  // A step counts once, however many ways it has been paired.
  var counted = List<Pair>()
  for pair in unpaired + lost.filter(it => @shown.has(it)) + out_of_sight {
    if not counted.any(it => it.shares_a_step(pair)) { counted.push(pair) }
  }

  // Each of these is either removed or opened.
  changed = @before.additions.filter(it => not @after.additions.has(it))
  Cost {
    steps: counted.size + changed.size,
    out_of_sight,
    removed: changed.filter(it => not stays(it, @rows)).map(it => it.title()),
    unpaired,
  }
}
