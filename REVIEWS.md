# Reviews

## 2027-01-09, after “Pair with…”

I read the rules, readers and views, and drove the page in the simulated browser and in Chromium.
I tried pairing and unpairing around decisions, added steps and loading, double clicks on the menu,
shortcuts in dialogs and fields, 25 odd tables, 20 random sessions, an 80-valve matrix with 200 steps
a table, and printing up to 200 steps. I found no way to settle a dangerous step, or to get “Ready”
with a carry-over, and nothing panicked or was slow.

Everything below is on the sample's diagram, with “Sequence repeats” on.

### Bugs, worst first

**1. Pairing two steps and unpairing them changes the order of a finished proposal.**

- Input: the ticket's case 7. The written steps are 1 Warm up (V1 V2 V3 V12) and 2 Rinse (V4 V8 V10
  V12 V14), and the programmed ones are 10 HEAT (V1 V3 V12) and 20 RINSE (V4 V10 V12 V14). Settle 1
  and 2, and leave out 10 and 20. Add a step after 1, name it Forward, open V1 V2 V4 V5 V12, and
  settle it. The proposal is ready: Warm up, Forward, Rinse. Now pair 1 with 10, and unpair it.
- Right answer: Warm up, Forward, Rinse again. Rule 8 says that unpairing gives back the decisions
  that were made, and she put Forward before the rinse. README has an added step follow both halves
  of its row, but step 2 was never in that row.
- What it did: Forward jumped past step 2. The proposal is Warm up, Rinse, Forward, and says “After
  step 2, add Forward”. Every row is still decided, it's still “Ready”, and nothing mentions the move.

**2. Loading loses decisions and reasons without asking, if pairing has put them out of sight.**

- Input: the ticket's usual tables, in which 2 Warm up and 20 HEAT are unpaired.
  - Settle 2 and leave out 20, then pair them. Load the diagram with “Silo outlet” changed to “Silo
    valve”, and unpair them.
  - Or pair them, give a reason, settle the pair as written, and unpair it. Load the diagram with V15
    renamed V16, and pair them again.
- Right answer: “Lose your work on…?” before either load. README says “You're asked first if loading
  would cost a decision or a reason”, and rule 8 promises these back.
- What it did: it said “Loaded.”, with no question. In the first case both halves came back open. In
  the second the pair came back open, and its reason was gone. Undo restores it, until a reload.

**3. Two ditto marks can still swallow a step, if the second one's row has a stray comma.**

- Input, as the written procedure:

      Step,Name,Open,Notes
      1,Warm up,V1 V2 V3 V12,Log it
      2,Forward,V1 V2 V4 V5 V12,"
      3,Standby, hold,V12,"
      4,Rinse,V4 V8 V10 V12 V14,

- Right answer: it's refused. README refuses a file whose rows are joined by ditto marks, and also a
  row with a cell too many. This one has both.
- What it did: it said “3 steps. Not used: Notes.”, with no warning, and compared steps 1, 2 and 4.

**4. Unpair can leave an unrelated step showing.**

- Input: the tables of bug 1. Pair 1 with 20, and press Unpair.
- Right answer: step 1 or step 20 is shown, with “Pair these steps again”.
- What it did: it showed step 2, Rinse, without that button, so the next key or click decides that.

### For the owner to decide

I saw each of these. They follow the rules as README gives them, but could hurt a user.

- **“Harmless” takes no account of leftovers.** Both tables wash the bypass (V6 V7 V9 V10 V12 V14),
  rinse (V4 V8 V10 V12 V14), stand by (V12) and go forward (V1 V2 V4 V5 V12). The controller also
  opens V7 on standby, which lets the bypass's caustic into the transfer line, and so into the
  product. That row is “Harmless”, on the record too. Only the next row, which is “Same”, has the
  warning. Likewise, V2 V4 V5 V6 against V2 V4 V5 V10 is “Harmless”, upstream of a hot pasteurizer.
- **A rinse tank is always clean.** V8 V9 opens the caustic tank to the rinse tank. Follow that with
  the rinse and forward flow above, and all three steps are “Same”, with no warning, and “Ready”.
- **Leftover caustic can reach the raw silo with no warning.** A wash (V4 V9 V10 V12 V14) and then a
  warm-up (V1 V2 V3 V12) are “Ready”, with nothing on the record. The proposal's small print says so.
- **One closed valve isolates, and the proposal doesn't say where.** In V9 V11 V13 V14, only V5 keeps
  caustic from the product tank. Compare says so, but the reviewers' document doesn't.
- **A heading or a footer becomes a step, and turns off the check on order.** Under Step,Name,Open,
  the row `Production,,` is a step with every valve closed. With it, steps 10, 100, 20 are accepted.
- **Some orders in a note get no warning.** “also V 7 and the bypass inlet” gets none, and nor does
  “then close V2” in a row that opens V2.
- **A step that has both moved and slipped can't be paired by hand.** With 1 Warm up and 2 Rinse
  against 10 RINSE and 20 HEAT, step 20 is greyed out for step 1, though the ticket has no exception.
- **Loading replaces your own files without asking, if nothing is decided yet.** After “Use the
  sample”, “Compare these” and a reload, tables that were typed or pasted in can't be got back.
