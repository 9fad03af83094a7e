# Reviews

## 2027-01-09, after “Pair with…”

I read the rules, readers and views, and drove the page in the simulated browser and in Chromium.
I tried pairing and unpairing around decisions, added steps and loading, double clicks on the menu,
shortcuts in dialogs and fields, 25 odd tables, 20 random sessions, an 80-valve matrix with 200 steps
a table, and printing up to 200 steps. I found no way to settle a dangerous step, or to get “Ready”
with a carry-over, and nothing panicked or was slow.

Everything below is on the sample's diagram, with “Sequence repeats” on.

### Bugs, worst first

**1. Pairing two steps and unpairing them changes the order of a finished proposal.**

- Input: the ticket's case 7. The written steps are 1 Warm up (V1 V2 V3 V12) and 2 Rinse (V4 V8 V10
  V12 V14), and the programmed ones are 10 HEAT (V1 V3 V12) and 20 RINSE (V4 V10 V12 V14). Settle 1
  and 2, and leave out 10 and 20. Add a step after 1, name it Forward, open V1 V2 V4 V5 V12, and
  settle it. The proposal is ready: Warm up, Forward, Rinse. Now pair 1 with 10, and unpair it.
- Right answer: Warm up, Forward, Rinse again. Rule 8 says that unpairing gives back the decisions
  that were made, and she put Forward before the rinse. README has an added step follow both halves
  of its row, but step 2 was never in that row.
- What it did: Forward jumped past step 2. The proposal is Warm up, Rinse, Forward, and says “After
  step 2, add Forward”. Every row is still decided, it's still “Ready”, and nothing mentions the move.

**2. Loading loses decisions and reasons without asking, if pairing has put them out of sight.**

- Input: the ticket's usual tables, in which 2 Warm up and 20 HEAT are unpaired.
  - Settle 2 and leave out 20, then pair them. Load the diagram with “Silo outlet” changed to “Silo
    valve”, and unpair them.
  - Or pair them, give a reason, settle the pair as written, and unpair it. Load the diagram with V15
    renamed V16, and pair them again.
- Right answer: “Lose your work on…?” before either load. README says “You're asked first if loading
  would cost a decision or a reason”, and rule 8 promises these back.
- What it did: it said “Loaded.”, with no question. In the first case both halves came back open. In
  the second the pair came back open, and its reason was gone. Undo restores it, until a reload.

**3. Two ditto marks can still swallow a step, if the second one's row has a stray comma.**

- Input, as the written procedure:

      Step,Name,Open,Notes
      1,Warm up,V1 V2 V3 V12,Log it
      2,Forward,V1 V2 V4 V5 V12,"
      3,Standby, hold,V12,"
      4,Rinse,V4 V8 V10 V12 V14,

- Right answer: it's refused. README refuses a file whose rows are joined by ditto marks, and also a
  row with a cell too many. This one has both.
- What it did: it said “3 steps. Not used: Notes.”, with no warning, and compared steps 1, 2 and 4.

**4. Unpair can leave an unrelated step showing.**

- Input: the tables of bug 1. Pair 1 with 20, and press Unpair.
- Right answer: step 1 or step 20 is shown, with “Pair these steps again”.
- What it did: it showed step 2, Rinse, without that button, so the next key or click decides that.

### For the owner to decide

I saw each of these. They follow the rules as README gives them, but could hurt a user.

- **“Harmless” takes no account of leftovers.** Both tables wash the bypass (V6 V7 V9 V10 V12 V14),
  rinse (V4 V8 V10 V12 V14), stand by (V12) and go forward (V1 V2 V4 V5 V12). The controller also
  opens V7 on standby, which lets the bypass's caustic into the transfer line, and so into the
  product. That row is “Harmless”, on the record too. Only the next row, which is “Same”, has the
  warning. Likewise, V2 V4 V5 V6 against V2 V4 V5 V10 is “Harmless”, upstream of a hot pasteurizer.
- **A rinse tank is always clean.** V8 V9 opens the caustic tank to the rinse tank. Follow that with
  the rinse and forward flow above, and all three steps are “Same”, with no warning, and “Ready”.
- **Leftover caustic can reach the raw silo with no warning.** A wash (V4 V9 V10 V12 V14) and then a
  warm-up (V1 V2 V3 V12) are “Ready”, with nothing on the record. The proposal's small print says so.
- **One closed valve isolates, and the proposal doesn't say where.** In V9 V11 V13 V14, only V5 keeps
  caustic from the product tank. Compare says so, but the reviewers' document doesn't.
- **A heading or a footer becomes a step, and turns off the check on order.** Under Step,Name,Open,
  the row `Production,,` is a step with every valve closed. With it, steps 10, 100, 20 are accepted.
- **Some orders in a note get no warning.** “also V 7 and the bypass inlet” gets none, and nor does
  “then close V2” in a row that opens V2.
- **A step that has both moved and slipped can't be paired by hand.** With 1 Warm up and 2 Rinse
  against 10 RINSE and 20 HEAT, step 20 is greyed out for step 1, though the ticket has no exception.
- **Loading replaces your own files without asking, if nothing is decided yet.** After “Use the
  sample”, “Compare these” and a reload, tables that were typed or pasted in can't be got back.

## 2027-01-09, a second look

The code hasn't changed since the review above, so its findings stand. I looked elsewhere, driving
the built page in Chromium with its own mouse and key events. I tried 15 odd diagrams, one load after
another, Undo and Redo across a change of diagram on each screen, undoing in text fields, double
clicks on the decision's buttons, two tabs, a phone's width, and loading the downloaded sequence back.

On a plant with two pasteurizers, the verdicts and the proposal's carry-overs in 150 random
comparisons all matched a model of my own. Nothing panicked. With 79 valves, 304 vessels and 200
steps a table, the slowest thing was opening the proposal, at 11 seconds.

Everything below starts from the sample's diagram, with “Sequence repeats” on.

### Bugs, worst first

**1. A pipe that's drawn into the wall of a product tank isn't joined to it, and nothing says so.**

- Input: add the row `pipe,Transfer line,22:1 30:1 30:5` to the diagram, for an inlet in the top of
  the tank at 30:6. Give both tables one step, which opens V9 V11 V13 V14.
- Right answer: the diagram is refused or warned of, or else the step is dangerous. README says “A
  diagram is joined just as it's drawn”, and the picture is how she checks her file. It's an easy
  slip, since the same pipe is refused if it goes on to 30:6.
- What it did: all three diagrams show caustic running into the tank, with no gap. Under the twins it
  says “No raw milk or cleaning fluid could reach finished product.” The step is “Same”, it's settled
  as a matching step, and the proposal is “Ready”.

**2. A lost line break in the diagram drops a tank, and a dangerous step can then be settled.**

- Input: the diagram with four cells in every row, as a spreadsheet saves it. Delete the line break
  before the product tank, which gives `cleaning,Caustic tank,2:15,product,Product tank,30:6,`. Give
  both tables one step, the sample's dangerous V5 V9 V11 V13 V14.
- Right answer: the row is refused, as a table's is if it has more cells than there are titles. With
  the line break, the step is “Dangerous”, and rule 1 says that it can't be settled.
- What it did: it put a tick beside “15 valves, 14 pipes and 7 vessels.” The only signs are that
  count, and the tank's absence from the picture. The step is “Same”, and the proposal is “Ready”.

**3. Loading brings back a decision that she had given up, and drops a wash from a ready proposal.**

- Input: the written steps are 1 Warm up (V1 V2 V3 V12), 2 Forward (V1 V2 V4 V5 V12), 3 Caustic wash
  (V2 V4 V9 V10 V12 V14) and 4 Rinse (V4 V8 V10 V12 V14). The program has the same, as 10 to 40.
  Unpair 3 and 30, leave out 3, think better of it, and pair them again. Settle all four rows. Then
  load a program that has no step 30, and press “Load anyway”.
- Right answer: step 3 is open and the proposal is a draft, as happens without the unpairing. The
  question said “A step has to be decided again”, and her last decision was to keep the wash.
- What it did: it asked “Lose your work on 1 step?”, and then said “Loaded, and kept 4 decisions.”
  Step 3 is “Left out”, and the proposal is “Ready”, with “Remove step 3, Caustic wash.”
- Loading alone does it too. Leave out 3 against the short program, load the full one and agree to
  lose that decision, settle all four rows, reload, and load the short one again.

**4. Undo and Redo in the Reason field put one step's reason on another.**

- Input: on the sample, type “bleed ok” as Standby's reason. Pick Warm up on divert, click in its
  Reason field, and press Ctrl+Z and then Ctrl+Shift+Z, which are the page's keys for Undo and Redo.
- Right answer: both reasons end as they began, since Redo only takes back Undo.
- What it did: Ctrl+Z changed nothing. Ctrl+Shift+Z gave Warm up on divert the reason “bleed okbleed
  ok”, which was saved and outlasted a reload. A step that has a reason gets the text added to it.

**5. A filler doesn't count as full, so opening it to a drain is “Harmless”.**

- Input: the written step opens V12, and the programmed one V12 V16. The diagram has these rows too:

      pipe,Filler line,30:12 33:12
      valve,V16,33:12,Filler drain
      pipe,Filler drain,33:12 36:12
      drain,Floor,36:12

- Right answer: not “Harmless”. README says “Product tanks and fillers count as full at every step”,
  so the filler's milk could reach the floor drain on just one side.
- What it did: it said “Harmless”, and that “each liquid could reach exactly the same pipes”. It drew
  the filler with milk in it, and called both its pipe and the drain's “dry”.

### For the owner to decide

I saw each of these. No rule forbids them, but they could hurt a user.

- **Emptying the product tank down a drain gets no warning.** If both tables have V5 V12 V14, the
  step is settled as a matching one, and the proposal is “Ready”, with nothing on the record.
- **A list of changes can seem to undo itself.** If the names are under Description, every step is
  called by its number. With both tables numbered from 1, settle a lone written step 2 and leave out
  the programmed one. The controller's changes are “After step 1, add Step 2, with only V1, V2, V3
  and V12 open” and then “Remove step 2, Step 2”.
- **The record's entries have no step numbers.** With two written steps called Rinse, it says that
  Rinse was left out and that Rinse was settled, and only their order tells which is which.
- **One Undo too many can lose typed tables for good.** Undoing a load takes them off Load files as
  well, and the next choice of a valve clears Redo. There's no question at either point.
- **Another tab can change which step is showing.** If one tab adds a step near the top while a reason
  is being typed in the other, the rest of that reason goes to the step above.
- **A reason is cut at 400 characters,** with no message, if a longer one is put in all at once.
