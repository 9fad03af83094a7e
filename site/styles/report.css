.report {
  gap: 1.75rem;
  width: min(72rem, 100% - 1.5rem);
  margin: 1rem auto 2rem;
  padding: clamp(1rem, 3vw, 2.25rem);
  overflow-wrap: anywhere;
}

.report section { display: flex; flex-direction: column; gap: 0.6rem; min-width: 0 }
.report h3 { font-size: 1.05rem }
.report p.muted { font-size: 0.85rem }

.report-heading { display: flex; flex-wrap: wrap; align-items: start; gap: 0.5rem }
.report-heading hgroup { flex: 1 1 22rem }
.report-heading h2 { font-size: 1.6rem }

.standing {
  display: flex;
  flex-wrap: wrap;
  gap: 0.25rem 0.75rem;
  margin-top: -0.75rem;
  padding: 0.6rem 0.9rem;
  border-radius: 8px;
  background: color-mix(in srgb, var(--highlighter) 55%, var(--paper));
}

.standing p { font-weight: 600 }
.standing .link { height: auto; text-align: start; white-space: normal }

.standing.ready {
  background: color-mix(in srgb, var(--safe) 11%, var(--paper));
  color: var(--safe);
}

.sequence :is(th, td) { padding: 0.3rem 0.5rem; vertical-align: middle }
.sequence :is(.valve-column, th:nth-child(n + 4)) { padding-inline: 0.15rem; text-align: center }
.sequence td { white-space: normal }
.sequence .badge { margin-inline-start: 0.5rem }
.sequence th:nth-child(n + 4) > * { justify-content: center }
.sequence .link { color: inherit; text-align: start; text-decoration: none; overflow-wrap: anywhere }
.sequence .link:hover { text-decoration: underline }

.sequence .state {
  display: inline-block;
  width: 1.7rem;
  height: 1.7rem;
  border-radius: 50%;
  vertical-align: middle;
}

.sequence .state.decided { background: var(--highlighter) }
.sequence .state:not(.decided) .closed { opacity: 0.25 }

.changes ul { display: grid; gap: 0.3rem; padding-inline-start: 1.2rem }

.record { padding: 0; list-style: none }

.record > li {
  display: grid;
  grid-template-columns: minmax(0, 6fr) minmax(0, 5fr);
  align-items: start;
  gap: 0.5rem 2rem;
  padding: 0.9rem 0;
  border-top: 1px solid var(--border);
  break-inside: avoid;
}

.entry { display: grid; gap: 0.4rem }
.entry h4 { margin: 0; font-size: 1rem }
.entry blockquote { margin: 0 }
.entry mark { background: var(--highlighter); color: inherit }
.was-dangerous { color: var(--alarm) }

.sign-off { break-inside: avoid }

.signatures {
  display: grid;
  grid-template-columns: 2fr 2fr 1fr;
  gap: 1.5rem;
  margin-top: 2.5rem;
  color: var(--muted-foreground);
  font-size: 0.85rem;
}

.signatures span { padding-top: 0.25rem; border-top: 1px solid var(--ink) }

@media screen and (width < 46rem) {
  .record > li { grid-template-columns: minmax(0, 1fr) }
}

@media print {
  body { background: none }
  .top-bar, .report-heading button, .standing button { display: none }
  .report { width: auto; margin: 0; padding: 0; border: 0; print-color-adjust: exact }
  .sequence { margin-inline: 0; padding-inline: 0 }
  .sequence :is(th, td) { padding: 0.15rem 0.25rem; font-size: 0.7rem }
  .sequence :is(.valve-column, th:nth-child(n + 4)) { padding-inline: 0 }
  /* The table sets its columns' widths for a screen, in their own style attributes. */
  .sequence :is(col, th) { width: auto !important }
  .sequence :is(th, th *, td:nth-child(1)) { white-space: nowrap }
  .sequence td:nth-child(3) { min-width: 5rem }
  .sequence .state { width: 1.2rem; height: 1.2rem }
}
