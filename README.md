# Valve Sequences Compared

A dairy's written procedure and its controller should open the same valves, and often don't. This
page pairs the two tables' steps by where liquid could flow, shows which differences are harmless
and which are dangerous, follows what each step leaves in the pipes, and writes up a proposed
sequence for formal review. It runs in the browser with no server, and keeps your work there. It's
written in Stet, whose pages are experimental.

    stet run --watch    # serves it at http://127.0.0.1:8080
    stet release        # writes the site to site/dist

## Using it

It opens on a made-up dairy.

1. **Compare.** Pick a step. The twin diagrams color where raw milk, pasteurized milk and cleaning
   fluid could reach, and trace a dangerous path in red. Click each ringed valve on the side that
   you agree with, or switch any valve on the third diagram. Then settle the step.
   “Pipe names” writes each pipe's name beside it on all three diagrams. Ticks along a pipe show
   what earlier steps left in it, and “Add a step” puts in one that's missing, such as a rinse.
   If a wrong valve has cost a step its partner, “Pair with…” puts the two together.
2. **Proposal.** This has the sequence, the changes that each table needs, and a record of your
   decisions. Once every step is decided, and none has a carry-over, print it or download the
   sequence as CSV.
3. **Load files.** Open, drop or paste your own tables and diagram. The screen explains their
   formats, and the samples can be downloaded to start from. It takes up to 80 valves, 200 steps in
   a table, and 200 KB in a file. Edits that you haven't loaded yet are kept too.

## The rules

1. A step can't be settled while an open path takes raw milk or cleaning fluid to finished product.
2. Each valve has one state in each step.
3. A difference is called harmless only when every vessel's liquid could reach the same pipes, a
   filler's included, every pasteurizer that liquid could reach is hot on both sides or
   cold on both, and both sides' flushes clear the same fluids from the same pipes.
4. A step with a warning is never settled as one of a batch, and the warning is on the record.
5. No sequence is called ready, or offered to print or download, while leftover raw milk or cleaning
   fluid could reach finished product in any of its steps.
6. An added step is settled under the same rules as any other, and each table's changes still give
   just the proposed sequence.
7. A pair that's made by hand is judged, warned of and settled by the same rules as one that the
   page makes.
8. Pairing by hand never makes a decision for you, and unpairing gives back the ones that you made.
9. Loading never decides a step for you, and pairing two steps and then unpairing them leaves the
   proposal as it was.
10. Two steps can't be paired across another pair.
11. A diagram is refused if a row has text under no title, or a pipe touches a vessel or pasteurizer
    that isn't on it.

### What the rules mean, and their limits

- **One closed valve isolates.** The page names each valve that alone keeps a proposed step safe,
  but it doesn't ask for two with a bleed between them.
- **A hot pasteurizer holds pasteurized milk back,** whether or not anything is being fed to it. So
  a difference upstream of it may be called harmless.
- **Product tanks and fillers count as full at every step.** They're the finished product, along
  with the pipes that they stand on. So a sequence that washes one of them can't be settled. Each is
  a source of pasteurized milk, for colors, verdicts and pairing.
- **A pipe that stops short is a dead end.** A diagram is refused if any part of a pipe comes within
  one square, diagonals included, of a vessel or pasteurizer that isn't on that pipe. But one that
  stops further off, or short of another pipe, loads with no warning, and isn't joined to it.
- **The line after the pasteurizer isn't finished product.** Raw milk that goes round the
  pasteurizer, and stops at a closed tank inlet, gets no alarm in that step. It's a leftover, and a
  later step that opens the inlet has a carry-over.

Timing, temperatures, pressures, leaking valves, the moments between steps, whether a flush is long
and strong enough, and what's in the pipes before the first run are left to the reviewers, and the
proposal says so.

### Leftovers

- **A `rinse` tank holds clean water.** That's cleaning fluid under the rules above, but it leaves
  nothing behind. If a diagram has a `cleaning` tank and no rinse tank, Load files says how to mark
  one.
- **Pipes start clean.** A step leaves raw milk and cleaning fluid wherever they could reach, from a
  tank or a leftover. A leftover moves as it would from a tank, pushed or not, and stays where it
  was too. Pipes that finished product stands on keep nothing.
- **A flush is an open route to a drain that uses no pipe twice,** so it misses dead ends. From a
  rinse tank, it clears both fluids from its pipes. From the outlet pipe of a hot pasteurizer whose
  inlet a silo's milk could reach, it clears only raw milk. Clearing comes last, and spares whatever
  a silo or cleaning tank could supply in that step.
- **In a flush by milk, only the route to the drain may cross no hot pasteurizer.** The silo's milk
  may come to the inlet either raw or pasteurized. So with two hot pasteurizers in line, the pipe
  between them is cleared only if it has its own way to a drain.
- **A step that isn't dangerous has a carry-over** if a leftover could reach finished product in it,
  as raw milk or cleaning fluid. A dangerous step has none, but still leaves and moves leftovers.
- **“Sequence repeats”** makes the first step follow the last, any number of times. It's on at
  first, is saved, and outlasts Start over and loading. The proposal states its setting.
- Each table is followed in its own order, and a carry-over in it is a warning. The proposed steps
  are followed as they stand, with “?” as closed, skipping those left out. A carry-over there marks
  the step “Carry-over” and keeps the proposal a draft, but stops no settling and reopens nothing.
- There's a finding for each fluid and each tank or filler at risk, with one shortest trail. That's
  one that spans the fewest steps, and of those, one that's moved least often. A step's first ten
  are listed, and the rest are counted. A proposed step's trail uses the proposal's step numbers.
- A pair that would be harmless, but whose flushes clear different pipes or fluids, is called “Flow
  differs”, and Compare names those pipes. Pairing takes no account of it.

The limits are that every flush counts as complete, however many routes share its water, and that a
pipe is cleared as a whole, with any branch that has no valve. Nothing drains or dries by itself.
Pasteurized milk and rinse water aren't followed from step to step, and a leftover that could reach
a raw silo gets no warning. A cold pasteurizer is just a pipe, so a step with every valve closed
still lets leftover raw milk past it. Cleaning fluid that gets into a dead end, such as a silo's own
pipe, stays there until a flush goes through it.

### Added steps

- “Add a step” puts a new open step straight after any row, up to 50 in all. It starts with every
  valve closed, and is called “Added step” until it's named. It's settled by itself, or removed.
- **One that's added after an unpaired step stays with that step.** It follows the pair while there
  is one, and goes back on unpairing, with its decision. So does a step that's added after that one.
- **One that's added after a pair follows both halves,** but opens again if that takes it past any
  other step, even one that's left out. It keeps its name and valves. Once it's settled in its new
  place, pairing and unpairing bring it back there with that decision.
- After loading, its row is still there if either of its steps is, with the same number, name and
  valves. If they're now in two rows, it goes where unpairing would put it, and opens by the same
  rule. If just one is left, it follows that, and opens if this takes it past another step. If
  neither is there, it goes too. A changed diagram opens it again, and a changed list of valves
  removes it, as does Start over. You're asked before loading opens or removes one.

### Pairing by hand

- An unpaired step has “Pair with…”, which offers the other table's unpaired steps by number and
  name, and is disabled if there are none. An added step doesn't have it, and isn't offered.
- Picking one makes the two rows one, in the written step's place, and shows it. Other pairs and
  their decisions stay as they are. A step that was added after either half follows the pair.
- **It keeps the order of both tables, as every pair does.** Unpaired steps between the two go to
  whichever side of the pair their own table has them on. A step with another pair in between is
  listed, but can't be picked until that one is unpaired. “Pair these steps again” waits too.
  Otherwise the controller would run them in another order than the proposal, and no kind of change
  moves a step. So a step that has moved is left out in one place, and settled in the other.
- The new pair starts open, with “?” wherever the tables disagree, whatever was decided on its
  halves. It's marked “Paired by hand” on Compare, and on the record once it's settled.
- Unpair splits it, and each half gets back its decision. Pairing the same two again brings back the
  pair's. Rejoining a pair that the page made is just “Pair these steps again”, with no mark.
  That button also rejoins a pair that you made and then split, which is marked as before.
- It survives a reload, and Undo covers it. It outlasts loading while both steps keep their number,
  name and valves, and the page pairs the other steps around it. If a new order would make two such
  pairs cross, the one that was made first stays. Start over, or a changed list of valves, clears
  it. You're asked first if loading would lose one.

### Loading

- Loading a new table keeps the decisions on the rows that haven't changed, whatever has become of
  their notes. A changed diagram opens every step, and clears the decisions if its list of valves
  has changed too.
- **A row that's new after a load starts open, with no reason,** whatever you once decided on it.
  A row that goes takes its decision with it.
- Pairing and unpairing put decisions out of sight, and give them back. A load keeps those while
  their steps stay as they were, unless it brings their row back, since that row is then new.
- You're asked first if loading would cost a decision or a reason, even one that's out of sight.
  What you agree to lose is gone, unless you Undo.
- If a newer version of the page refuses a file that you saved, it shows only Load files until
  that's mended, and keeps your work on it. Mending a diagram counts as changing it.

### Open questions

The brief and the tickets leave these open. Someone who knows the plant should check the answers.

- **What if a load leaves two steps as they were, but the page pairs them another way?** Their old
  rows count as gone. You're asked first, and then unpairing doesn't bring those decisions back.
- **What treats raw milk?** Going forward through a pasteurizer whose hot water valve is open. A
  cold pasteurizer is just a pipe. Nothing treats cleaning fluid.
- **Which way does liquid go?** Either way through an open valve, whatever the pumps do.
- **When are pipes identical?** When each vessel's liquid reaches the same ones. So rinse water in
  place of caustic isn't harmless. Nor is any dangerous step, even if the tables agree on it.

### Other things that you'd notice

- Pairs keep the order of both tables, and the page doesn't pair steps whose flows are 35% alike or
  less. Only an unpaired step can be left out. Any pair can be unpaired.
- A table is refused if it gives a valve two states or none, or names one that isn't on the
  diagram. In a table that only lists the open valves, the rest are closed. It's also refused if
  such a list seems to have spilled into an unused column, or into a Step or Name column just after
  it. A row has to have as many cells as there are titles, though one that gives each valve a column
  may end in commas.
- A pair that would be harmless is called “Heat differs” if a pasteurizer is hot on just one side,
  and liquid could reach either of its two pipes. That ranks with “Flow differs”, and either choice
  can be settled. Pairing takes no account of it.
- A step gets a warning for a carry-over in its table, if cleaning fluid could reach a raw silo, or
  for a note, as below. If either table has one, the step is marked “Warning” in the list, and isn't
  one of the matching steps. It can be settled by itself, and stays settled if it already was. Once
  it's decided, the record has both tables' warnings, even if it was left out or settled another way.
- The page can't tell a note from an order. If a cell in an unused column names a valve that its row
  leaves closed, the step gets a warning on Load files, on Compare and on the record. The valve
  stays closed, and the verdict is unchanged. So under Step,Open,Notes, the row `1,V1,V2 (pulse)`
  opens only V1, and warns of V2.
- That rule looks only for a valve's tag, as a whole word in either case. Anything but a letter or a
  digit ends a word, unless it's inside a longer tag on the diagram. So “keep V7 shut” and “form
  V7-A” get a warning. But V7 isn't seen in “V 7”, “the bypass outlet”, the range “V6-V8” or the
  Name column, and “close V1” gets no warning if the row opens V1.
- Steps run in the order of their rows. If every step number is a whole number, written in digits
  alone, each has to be greater than the one above it, by value, so 010 is 10. Otherwise the table
  is refused at the first line that fails. A table with any other kind of number, such as 3a or 1.5,
  is taken in the order that it has.
- A diagram is refused if a row has text in a column with no title, as it would after a lost line
  break or a stray comma, or if a title is a place, such as 2:6. Short rows load, and so do empty
  cells at a row's end. Columns after Purpose that have titles aren't read, so two or more of those
  could still hide a row.
- A file is refused if two quote marks, such as ditto marks, seem to have joined its rows. A table's
  cell may otherwise have several lines, but a diagram's can't.
- The first ten of a step's dangerous paths are traced and listed, and the rest are counted. Every
  tank or filler at risk is marked. Paths to a raw silo stop at ten in the same way, but every
  warning about a note is shown.
- “Pipe names” stays on until the page is reloaded. Each name goes in a clear place beside its pipe,
  with a short line to it. On a diagram that's too crowded for that, it goes where it covers least.
- A table's changes are to be made in the order that they're listed. They set valves, and add and
  remove steps, but don't rename or renumber any.
- Changing a settled step's valves opens it again. Steps that are unpaired and paired again get back
  what you had decided on them.

## What's proved

These hold for every plant, every setting of its valves and every file, within the limits above.
They're about the answers that the rules give. That the page always gets an answer, and shows it for
the right step, is only tested.

**The files**

These are about a file that's accepted, once it has been split into rows and cells. That a good file
is accepted is only tested, and so is the splitting, in which stray quote marks can hide a row.

- A diagram is joined just as it's drawn. Each valve joins the only two pipes at its point, and a
  pasteurizer faces the way that they're drawn. Each vessel is on just one pipe, each pipe is in one
  piece, and no pipe has a point on another except at a valve. No pipe comes within one square of a
  vessel or pasteurizer that isn't on it.
- Every row of a diagram is in the plant, which has finished product, and a source of raw milk or
  cleaning fluid. No row has text under no title. Turning a row's words into a kind and its points
  is only tested, and so is refusing a row that has run on from the titles.
- A table has one step for each row, in order, and no two share a number. Each valve has the one
  state that its row gives it. It's closed for want of one only if the table lists the open valves
  and not the closed ones. No tag or state in a column about valves is passed over, and no row has
  an extra cell that could come from a stray comma.
- If a table's step numbers are all whole, they rise by value.
- Each closed valve that's found in an unused cell is kept as a warning on that row's step, with the
  cell and its column's title. That there are no other such warnings is only tested.
- Splitting a list into tags, finding the tags in a note, and what each column's title and each word
  for a state means are only tested.

**The flow**

- The search for where a vessel's liquid could reach misses no open path, and invents none. The
  fluids that are worked out for a pipe's color are just those that could reach it.
- Every vessel but a drain is full, fillers included. Its liquid is followed along every chain of
  open valves and pasteurizers, as far as a hot one that treats it or holds it back. Any such chain
  from raw milk or cleaning fluid to finished product makes a step dangerous. No liquid leaves pipes
  that closed valves shut off.
- Each path that's listed, to finished product or to a raw silo, is really open, and there's one for
  every source and target that are connected in that way. The valves that alone keep a step safe are
  exactly those that would make it dangerous if switched.
- Two steps are called harmless just when their valves differ, neither is dangerous, each vessel's
  liquid reaches the same pipes as the same fluid, every pasteurizer that liquid could reach is hot
  in both or cold in both, and their flushes clear the same. Their pipes then get the same colors,
  and neither wets one that the other doesn't. They're called “Heat differs” just when they're safe
  and flow alike, but the heat isn't the same.
- “Harmless” says nothing about leftovers. One of the two steps may move them where the other
  doesn't, and so give a later step a carry-over.

**The leftovers**

- A step clears just the fluids and pipes that the rule on flushes gives. The search for a flush's
  routes isn't proved, but its answer is checked on every call, and the page stops if it's wrong.
  That this never happens is only tested.
- What the pipes hold as a step begins is just what the rules leave there, in the first run or, if
  the sequence repeats, in any run. A step that isn't dangerous has a finding for just the fluids
  and the tanks or fillers that those put at risk. Each finding's trail is only tested.
- A missed rinse never passes. If a cleaning tank's fluid reaches a pipe, and a later step joins that
  pipe to finished product before any rinse water has reached it, there's no sequence to download.
  Water from a rinse tank always counts as clean, even if a step has let caustic reach that tank.

**The review**

- Pairing keeps every step of both tables, once and in order, whatever is unpaired or paired by
  hand. All that's proved about settling and the proposal covers pairs made by hand too.
- “Pair with…” lists just the other table's unpaired steps. A new pair takes the place of its two
  halves, and no other row comes or goes. That the pair you pick is always made if it's in order,
  and where its row goes among unpaired ones, are only tested.
- Pairing and unpairing change no saved decision on the tables' own steps. They can move an added
  step, and unpairing or loading can open one, but never settles one. That pairing and then
  unpairing leaves the proposal as it was is only tested.
- Only a pair that the page didn't find is saved as made by hand. Loading makes no such pair, and a
  changed list of valves clears them. That one outlasts any other loading is only tested.
- A step can be settled just when each valve's state is chosen and no dangerous path is open. That
  holds for every settled step, added ones included, even if the saved work has been tampered with.
- Choosing a valve, using a table's step, settling, leaving out, reopening, renaming and giving a
  reason each make just their own change to one step, and leave the plant and the other steps alone.
  Changing a step's valves opens it again.
- A step is added straight after its row, open and with every valve closed, unless there are 50
  already. Only an added step can be removed or renamed. That it's saved as you left it, and comes
  back after the right row, is only tested.
- When saved work is opened, each row from the tables gets its saved decision, or is open if it has
  none or that's no longer allowed. Loading a changed diagram leaves no step decided.
- Loading leaves no decision or reason saved on a row that's new, or on one that has gone, and makes
  up none. On the same diagram, a row that stays keeps its own. Which rows were showing, which
  decisions are kept out of sight, and when you're asked are only tested.
- Saving keeps your earlier decisions on steps that are now paired another way, and makes up none.
- The steps that can be settled together are just the open, safe and unaltered ones on which the
  tables agree, and that have no warning in either table. Settling them changes no other step, and
  no added one.

**The proposal**

- There's a sequence to download just when no step is open, and no leftover could reach finished
  product in any step of any run. It's the settled steps in order, added ones included, each with
  one state for each valve, and none of them is dangerous. That “Ready”, Print and Download follow
  from this, with the switch as it's set, is only tested.
- Making a table's changes in the order that they're listed leaves it with just the sequence's valve
  states, step for step. Putting those changes into words is only tested.

## What's only tested

- That the rule on how liquid passes a valve is right, beyond what's proved above. It's compared
  with a slow model on generated plants. Whether the diagram matches the real plant is up to you.
- The parts of reading that are named above, that no two valves share a tag, and writing CSV.
  Generated tables in every form have to give their rows' states. Generated diagrams are compared
  with a model that looks only at the picture, before and after slips are made in them. Both have to
  be refused if quote marks join their rows. Losing any one line break of a generated diagram has to
  drop no part in silence.
- Which steps are paired, and the line that traces a dangerous path.
- That a carry-over's trail is real and shortest. On generated sequences, it's retraced step by step
  and its length is compared with a slow model, as are the leftovers and the flushes. The routes are
  compared with trying them all, on every way of linking five pipes and on larger tangles.
- That an added step follows its row through a reload, pairing, unpairing and loading, and opens
  when it should. In 300 generated runs, pairs are made and split again around added steps, and the
  proposal has to be as it was.
- That a pair and its halves each get back their own decisions, from end to end. In 100 generated
  runs of pairing, unpairing and loading, every row's decision and reason are compared with a model,
  and so is whether loading asks first. The mark “Paired by hand” is read back from Compare and the
  record.
- That the page gives the rules the right step and shows their answers, along with saving, Undo and
  loading. On 28 generated comparisons, each badge, color, highlight, alarm and leftover is read
  back and set beside the slow model. On 16 more, random choices and added steps are followed
  through to the proposal's table, its links to carry-overs, its download and its printed changes.
  Four of each have pairs made by hand. Other tests work through the largest plant and tables, with
  50 steps added, or with 200 pairs made by hand.
- That each warning is on the record and on the other screens. On 8 pairs of generated tables, the
  notes' warnings are read back from all three. Which hot water valves are named is compared with
  the slow model.
- That each pipe's name is beside it, and on the sample covers nothing. That the message after
  loading covers no control, at five sizes of window.
- That edits outlast their tab, which is compared with a model over two tabs.
- That nothing in the proposal is cut off, on the screen or at the width of A4.

Nothing checks the hues in the style sheets. That a step has a state for each of the plant's valves
is also checked as the page runs, whenever its flow is worked out.

To check it, run `stet prove --thorough`, and then `stet test --thorough --scripts`.

## The code

| In site/src | What it has |
|-|-|
| rules/ | Flow, danger, flushes, leftovers, warnings, verdicts, pairing, the review and the proposal. It has no vars or views |
| rules/picture.stet, rules/lingering.stet, rules/amending.stet | For the proofs alone: what a diagram shows, what a step leaves behind, and what a change does to a table |
| files/ | The readers of step tables and diagrams |
| sample/ | The made-up dairy |
| desk.stet, work.stet | The open review, its history, and what's saved |
| views/ | The three screens. Their styles are in site/styles |

It uses Stet's look, data_table, zoomable, code_view, undo, uploads, icons, tabs, dialog, menus,
toasts, tooltips and shortcuts. It leaves out diff_view, which compares text where this page compares
flows, and panes, since the twin diagrams have to stay the same size. “Pair with…” is a menu and not
a combobox, since it seldom has more than a few steps. The list of steps and a step's valve choices
are lists of buttons, so they don't use data_table.
