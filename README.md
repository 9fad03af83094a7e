# Valve Sequences Compared

A dairy's written procedure and its controller should open the same valves, and often don't. This
page pairs the two tables' steps by where liquid could flow, and shows which differences are
harmless and which are dangerous. You settle each step, and it writes up a sequence for formal
review.

It runs in the browser with no server, and keeps your work there. It's written in Stet, whose pages
are experimental.

    stet run --watch    # serves it at http://127.0.0.1:8080
    stet release        # writes the site to site/dist

## An example

The page opens on a made-up dairy, and this example uses its diagram.

1. Go to **Load files**, and paste this in place of the written procedure.

   ```
   Step,Name,Open
   1,Standby,V12
   2,Warm up,V1 V2 V3 V12
   3,Forward,V1 V2 V4 V5 V12
   ```

   Paste this in place of the controller program, and click **Compare these**.

   ```
   Step,Name,Open
   10,IDLE,V12 V14
   20,HEAT,V1 V2 V3 V12
   30,FWD,V1 V2 V4 V5 V6 V7 V12
   ```

2. Compare calls 1 / 10 “Harmless”, 2 / 20 “Same” and 3 / 30 “Dangerous”. It shows the dangerous one
   first, traces its path in red, and says “Raw milk from Raw silo could reach Product tank through
   V1, V6, V7 and V5.”
3. Click **Use written**, **Settle step** and **Next open step**. Standby is showing now, so click
   **Use written** and **Settle step** again.
4. Click **Settle 1 matching step**, and then **See the proposal**.

The proposal is “Ready for formal review”, and you can print it or download it as CSV. The written
procedure needs no changes, and the controller program needs these:

    In step 10, IDLE: close V14.
    In step 30, FWD: close V6 and V7.

You can also decide one valve at a time. Click it on the side that you agree with, or switch it on
the third diagram. Ticks along a pipe show what earlier steps left in it, and “Pipe names” labels
each pipe, in a clear place if there is one. Load files explains the formats for your own tables and
diagram.

## The rules

### Where liquid goes

- Liquid goes either way through an open valve, whatever the pumps do. Every vessel but a drain is
  full in every step.
- Raw milk is treated by going forward through a pasteurizer whose hot water valve is open. A cold
  pasteurizer is just a pipe, and nothing treats cleaning fluid. A hot one holds pasteurized milk
  back even if nothing is fed to it, so a difference upstream of it may be called harmless.
- Finished product is the product tanks and fillers, and the pipes that they stand on. Each is a
  source of pasteurized milk, and a sequence that washes one can't be settled.
- Timing, temperatures, pressures, leaking valves and the moments between steps are left to the
  reviewers. So is whether the diagram matches the plant.

### Verdicts and warnings

- A step is **dangerous** if an open path takes raw milk or cleaning fluid to finished product, even
  if both tables agree on it. One closed valve is enough to isolate. Raw milk that goes round the
  pasteurizer and stops at a closed tank inlet is only a leftover.
- A difference is **harmless** only if neither step is dangerous, each vessel's liquid could reach
  the same pipes, each pasteurizer that liquid could reach is hot in both or cold in both, and the
  flushes clear the same fluids from the same pipes. So rinse water in place of caustic isn't
  harmless. Other safe differences are called “Flow differs”, or “Heat differs” if the liquid goes
  alike but the heat doesn't. A harmless step may still move leftovers where its partner doesn't,
  and give a later step a carry-over.
- A step gets a **warning** if, in either table, it has a carry-over, cleaning fluid could reach a
  raw silo, or a cell in an unused column names a valve that its row leaves closed. It can be
  settled by itself, but never in a batch. The record gives both tables' warnings, however it was
  decided.
- The page can't tell a note from an order, so the valve stays closed. It looks only for a tag as a
  whole word, in either case. “Keep V7 shut” and “form V7-A” get a warning, unless V7-A is a tag
  too. “V 7”, “V6-V8” and the Name column give none for V7, nor does “close V7” in a row that opens
  it.
- A step's first ten dangerous paths, paths to a silo and carry-overs are listed, and the rest are
  counted. Every tank or filler at risk is marked, and every warning about a note is shown.

### Leftovers

- Pipes start clean. A step leaves raw milk and cleaning fluid wherever they could reach, except in
  the pipes that finished product stands on. A leftover moves as it would from a tank, and stays
  where it was too. Nothing drains or dries by itself, and pasteurized milk isn't followed.
- A `rinse` tank holds clean water, even after caustic has reached it. That counts as cleaning
  fluid, but leaves nothing behind. Load files says so if a diagram has a `cleaning` tank and no
  rinse tank.
- A **flush** is an open route to a drain that uses no pipe twice, so it misses dead ends. From a
  rinse tank, it clears both fluids. From the outlet of a hot pasteurizer that a silo's milk could
  reach, it clears only raw milk, and its route can't cross a hot pasteurizer. Clearing comes last,
  and spares what a silo or cleaning tank could supply in that step. Every flush is taken to be long
  and strong enough, and to clear each pipe whole, with any branch that has no valve.
- A step that isn't dangerous has a **carry-over** if a leftover could reach finished product in it.
  Each finding gives the trail that spans the fewest steps, and then has the fewest moves. A
  leftover that could reach a raw silo gets no warning. A dangerous step still leaves and moves
  leftovers.
- Each table is followed in its own order. So is the proposal, with “?” as closed, and without the
  steps that are left out. “Sequence repeats” makes the first step follow the last, any number of
  times. It's on at first, outlasts Start over and loading, and is stated in the proposal.

### Settling and the proposal

- A step can be settled only when each valve has its one state, and it isn't dangerous. That holds
  for added steps and pairs made by hand too. Changing its valves opens it again.
- Only an unpaired step can be left out.
- The proposal is ready to print or download only when every step is decided, some step is kept, and
  none has a carry-over. A carry-over stops no settling, and reopens nothing.
- Making a table's changes in the order that they're listed gives the proposed sequence. They set
  valves, and add and remove steps, but don't move, rename or renumber any.

### Pairing

- The page pairs steps whose flows are more than 35% alike, even if their heat or flushes differ.
  You can unpair any pair, and put it back with “Pair these steps again”. “Pair with…” pairs two
  unpaired steps by hand, in the written one's place.
- Pairs keep the order of both tables, so two steps can't be paired across another pair. A step that
  has moved is left out in one place, and settled in the other.
- Pairing never decides for you, and changes no other pair. A new pair starts open, and is marked
  “Paired by hand” unless the page had found it. A pair and its halves each keep their own decision,
  which comes back with them. Pairing and then unpairing leaves the proposal as it was.

### Added steps

- “Add a step” puts an open step with every valve closed straight after any row, up to 50 in all.
  You can name it, and it's settled by itself or removed. It can't be paired.
- One that's added after an unpaired step stays with that step through pairing and unpairing, and
  keeps its decision. So does a step that's added after that one.
- One that's added after a pair follows both halves. It opens again if unpairing or loading takes it
  past any other step, even one that's left out, unless that's back to where you settled it.

### Loading

- Loading never decides a step. You're asked first if it would cost a decision, a reason, an added
  step or a pair made by hand, even one that pairing has put out of sight. What you agree to lose is
  gone, unless you Undo.
- A step is unchanged if it has the same number, name and valves, whatever its notes say. A row that
  stays keeps its decision, and one that goes takes its decision with it. A row that's new starts
  open, with no reason, whatever you once decided on it. So if a load leaves two steps as they were
  but pairs them another way, their old decisions go. Other decisions that are out of sight last
  while their steps do.
- An added step lasts while either step of its row does, and goes where unpairing would put it. A
  pair made by hand lasts while both of its steps do, and the page pairs the others around it. If
  two such pairs would cross, the first stays.
- A changed diagram opens every step. A changed list of valves clears every decision, added step and
  pair made by hand, as Start over does.
- Your work outlasts a reload, and so do edits that you haven't loaded yet. Undo and “Pipe names”
  last only until then. If a newer page refuses a saved file, it keeps your work, and shows only
  Load files until that's mended. Mending a diagram counts as changing it.

### Files

- A file can have 200 KB, a table 200 steps, and a diagram 80 valves and 1,000 points.
- A table is refused if it gives a valve two states or none, or names one that isn't on the diagram.
  If it lists only the open valves, the rest are closed. It's also refused if that list seems to
  have spilled into another column, or a row has more or fewer cells than there are titles. A table
  with a column for each valve may end its rows in commas.
- Steps run in the order of their rows, and no two can share a number. If every number is in digits
  alone, they have to rise by value. With any other kind, such as 3a or 1.5, order isn't checked.
- A diagram is refused if a row has text under no title, or a title is a place such as 2:6, since a
  line break may have been lost. Titled columns after Purpose aren't read, so two or more of those
  could still hide a row.
- A diagram is refused if a pipe comes within one square, diagonals included, of a vessel or
  pasteurizer that isn't on it. A pipe that stops further off, or short of another pipe, is a dead
  end, with no warning.
- A file is refused if two quote marks, such as ditto marks, seem to have joined its rows. Otherwise
  a table's cell may have several lines, but a diagram's can't.

## Known bugs and gaps

Three bugs are left.

- Two ditto marks can swallow a step, if the second one's row has a stray comma.
- Unpair can leave an unrelated step showing, so look before you decide.
- Ctrl+Z and then Ctrl+Shift+Z in Reason can put one step's reason on another.

These gaps could mislead you about safety.

- Emptying the product tank down a drain gets no warning.
- Compare names each valve that alone keeps a step safe, but the proposal doesn't.
- A heading or a footer in a table becomes a step with every valve closed, and turns off the check
  on order.
- The record's entries have no step numbers, so only their order tells two rinses apart. Where steps
  have no names, a table's changes can add one “Step 2” and remove another.

These could lose your work.

- Loading replaces your files without asking if it costs no decision, so keep copies of them.
- Undoing a load takes its tables off Load files, and your next change clears Redo.
- If another tab adds a step higher up while you type a reason, the rest goes to the step above.
- A reason is cut at 400 characters, with no message.

## What's proved, and what's only tested

These are proved of the answers that the rules give, for every plant and file within the limits.

- **Files.** Once its rows are read, an accepted diagram is joined just as it's drawn, with no row
  passed over. An accepted table has a step for each row, with the states that the row gives.
- **Flow.** The search misses no open path, and invents none. A step is called dangerous or harmless
  just when the rules above say so.
- **Leftovers.** A step has a carry-over just when the rules give it one, in any run. A flush's
  routes aren't proved, but are checked on every call, and the page stops if they're wrong.
- **Settling.** No settled step is dangerous or has a valve unchosen, even if the saved work has
  been tampered with. A batch settles no step that has a warning.
- **Pairing and loading.** Pairing keeps every step once and in order. Loading leaves no decision on
  a row that's new or gone, and none on a changed diagram. Otherwise a row that stays keeps its own.
- **The proposal.** There's a sequence just when no step is open or has a carry-over, and making
  each table's changes gives its valve states.

These are only tested, mostly against slow models on generated plants and tables.

- That a good file is accepted and split into the right cells, what its words mean, and finding the
  tags in a note.
- That the rule on how liquid passes a valve is right, and that trails and traced paths are.
- Which steps are paired, where an added step goes, and when it opens.
- Which rows were showing before a load, what's kept out of sight, and when you're asked.
- That the page always gets an answer and shows it for the right step, along with its wording,
  “Ready”, printing, downloading, saving and Undo. The example above is a test too.

Nothing checks the colors in the style sheets. To check the rest, run `stet prove --thorough`, and
then `stet test --thorough --scripts`.

## The code

| In site/src | What it has |
|-|-|
| rules/ | The rules, with no vars or views. picture, lingering and amending are for the proofs alone |
| files/ | The readers of step tables and diagrams |
| work, saved_work, lineup, loading | The work, its saved form, its rows, and what a load does to it |
| desk | The open review, and its history |
| views/ | The three screens, whose styles are in site/styles. clicks.tests, stored.tests and helpers.tests serve the page's tests |
| sample/ | The made-up dairy |

It uses Stet's look, data_table, zoomable, code_view, undo, uploads, icons, tabs, dialog, menus,
toasts, tooltips and shortcuts. It leaves out diff_view, since it compares flows and not text, and
panes, since the twin diagrams have to stay the same size. “Pair with…” is a menu and not a
combobox, since it seldom has more than a few steps. The steps and a step's valve choices are lists
of buttons, so they don't use data_table.
