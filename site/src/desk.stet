// The comparison that's open, and the step that's being looked at. The work is saved in the browser
// as plain data, and the Review is built from that afresh, so nothing saved is taken on trust.
import storage
import extra/undo
import ./files/study { Documents, Study }
import ./lineup { Lineup }
import ./loading { Cost, Load }
import ./rules/leftovers { Course }
import ./rules/pair { Pair, Side }
import ./rules/plant { State, positions }
import ./rules/proposal
import ./rules/regrouping
import ./rules/review { Refusal, Review, max_added }
import ./rules/verdict { Verdict }
import ./rules/warning { Concerns }
import ./work { Work }

live saved = storage.slot(
  "valve-review",
  Work { documents: study.sample },
  on.outside_change: @history.clear(),
)

pub live is_unreadable = @saved.is_unreadable
pub live documents = @saved.value.documents
pub live repeats = @saved.value.repeats
live kept_apart = @saved.value.kept_apart
live by_hand = @saved.value.by_hand
live pairs_around = @saved.value.pairs_around
live accepted: Study? = study.read(@documents) catch _ { none }

// The readers may have become stricter since the files were saved. Until those are mended there's
// no review to show, and the sample only stands in for one.
pub live needs_mending = @accepted is none
live loaded = @accepted else (study.read(study.sample) catch _ { panic("the sample can be read") })
pub live plant = @loaded.plant

pub live concerns = Concerns {
  mentions: @loaded.mentions,
  written: Course(@plant, @loaded.written, @repeats),
  programmed: Course(@plant, @loaded.programmed, @repeats),
}

live lineup = Lineup(@loaded, around: @pairs_around)
pub live pairs = @lineup.rows(@kept_apart, @by_hand)

live pair_verdicts = @pairs.map(pair => pair.verdict(@plant))
live pair_warnings = @pairs.map(pair => warning.has_warning(@plant, @concerns, pair))

pub live review =
  Review(@plant, @pairs, earlier: @saved.value.rulings).with_additions(@saved.value.additions)

// These have an entry for each row. An added step has no verdict, and no table to warn of it.
live places = @review.pair_positions()
pub live verdicts = @places.map(place => place.map(at => @pair_verdicts[at]))
pub live are_warned_of = @places.map(place => place is some(at) and @pair_warnings[at])
pub live open_count = @review.rulings.count(ruling => ruling.status() is :open)

// The leftovers are followed again only when a valve or the order changes, and not as she types.
pub live proposed_steps = proposal.steps_by_row(@review)
live proposed_states = @proposed_steps.filter_map(step => step?.states)
live proposed_stages = leftovers.follow(@plant, @proposed_states, @repeats)

pub live proposed = Course {
  steps: @proposed_steps.filter_map(step => step),
  stages: @proposed_stages,
}

pub live have_carry_overs =
  @proposed_steps.map(it => it is some(step) and @proposed.has_carry_over(step))

var picked: Size = first_to_see()
pub live row = Size(min(@picked, @review.rulings.size - 1))
pub live ruling = @review.rulings[@row]

// The worst of the steps that are still open.
fn first_to_see() -> Size {
  rows = positions(@review.rulings.size)
  rows.min_by(
    at => (@review.rulings[at].status() is not :open, (@verdicts[at] else Verdict.unpaired).rank)
  ) else 0
}

var history = undo.History<Work>.new(max_steps: 200)
pub live can_undo = @history.can_undo()
pub live can_redo = @history.can_redo()

// A burst of typing in one field is undone as one change.
type Field = reason | name
var typing_in: Field? = none

pub fn select(chosen: Size) { (@picked, @typing_in) = (chosen, none) }
pub fn select_next_open() { select(@review.next_open(@row) else return) }

fn save(changed: Work, typed_in: Field? = none) {
  if changed == @saved.value { return }
  if typed_in is none or typed_in != @typing_in { @history.record(@saved.value) }
  @typing_in = typed_in
  @saved.set(changed)
}

pub type Way = back | forward

// Undoes or redoes a change, and shows the first step that this alters.
pub fn go(way: Way) {
  before = copy @review.rulings
  var now = copy @saved.value
  has_moved = if way is :back { @history.undo(edit now) } else { @history.redo(edit now) }
  if not has_moved { return }
  @saved.set(now)

  // A step that's only added or removed may leave no ruling that wasn't there before.
  after = copy @review.rulings
  shifted =
    positions(max(before.size, after.size)).first_where(at => before.get(at) != after.get(at))
  select(
    after.find_where(ruling => not before.any(it => it.is_like(ruling))) else shifted else @row
  )
}

// A change that the review refuses leaves everything as it was.
fn revise(change: fn(edit Review) fails Refusal, typed_in: Field? = none) {
  var revised = copy @review
  change(edit revised) catch _ { return }
  if revised.rulings == @review.rulings { return }
  save(@saved.value.with_rulings(revised), typed_in: typed_in)
}

pub fn choose(valve: Size, state: State) { revise(it => it.choose(@row, valve, state)) }
pub fn follow(side: Side) { revise(it => it.follow(@row, side)) }
pub fn settle() { revise(it => it.settle(@row)) }
pub fn leave_out() { revise(it => it.leave_out(@row)) }
pub fn reopen() { revise(it => it.reopen(@row)) }
pub fn set_reason(reason: Str) { revise(it => it.set_reason(@row, reason), typed_in: :reason) }
pub fn rename(name: Str) { revise(it => it.rename(@row, name), typed_in: :name) }

pub live can_add = @review.added_count() < max_added

pub fn add_step() {
  if not @can_add { return }
  after = @row
  revise(it => it.add_after(after))
  select(Size(after + 1))
}

pub fn remove_step() {
  if not @ruling.is_added() { return }
  removed = @row
  revise(it => it.remove(removed))
  select(Size(removed - 1))
}

pub fn settle_routine_rows() { revise(it => it.settle_routine_rows(@concerns)) }

pub fn set_repeats(is_on: Bool) { save(Work { ..@saved.value, repeats: is_on }) }

pub fn unpair() {
  pair = copy @ruling.pair() else return
  if pair.has_both() { save(@saved.value.without_pair(@review, pair, @lineup)) }
}

pub fn is_by_hand(pair: Pair) -> Bool { @by_hand.has(pair) }
pub fn can_join(pair: Pair) -> Bool { regrouping.can_join(@pairs, pair) }

// The pair that the step being looked at was last taken from, if that can be made again.
pub live former_pair = @kept_apart.last_where(
  pair => pair.halves().any(half => half == @ruling.pair()) and can_join(pair)
)

pub fn join(take pair: Pair) {
  if not can_join(pair) { return }
  save(@saved.value.with_pair(@review, pair, @lineup))
  select(@review.rulings.find_where(ruling => ruling.pair() == pair) else @row)
}

fn loading_of(chosen: Documents) -> Load {
  Load(@saved.value, if @needs_mending { none } else { @review }, chosen)
}

pub fn cost_of_loading(chosen: Documents) -> Cost { loading_of(chosen).cost() }

pub fn load(chosen: Documents) {
  save(loading_of(chosen).after)
  select(first_to_see())
}

pub live has_begun = not @saved.value.rulings.is_empty()
  or not @saved.value.additions.is_empty()
  or not @kept_apart.is_empty()
  or not @by_hand.is_empty()

pub fn start_over() {
  save(Work { documents: @documents, repeats: @repeats })
  select(first_to_see())
}
