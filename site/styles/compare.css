.compare {
  display: grid;
  grid-template-columns: 19.5rem minmax(0, 1fr);
  align-items: start;
  gap: 1rem;
  padding: 0.75rem 1.25rem 1rem 0.75rem;
}

.steps {
  position: sticky;
  top: 0.75rem;
  display: flex;
  flex-direction: column;
  gap: 0.4rem;
  max-height: calc(100dvh - 5.25rem);
}

.steps ol { display: grid; gap: 3px; margin: 0; padding: 2px; overflow: auto; list-style: none }

.step, .step-columns {
  display: grid;
  grid-template-columns: minmax(0, 11fr) minmax(0, 9fr);
  gap: 0.1rem 0.5rem;
  padding: 0.4rem 0.6rem;
}

.step-columns {
  padding-block: 0;
  margin-inline: 2px;
  color: var(--muted-foreground);
  font-size: 0.75rem;
  font-weight: 600;
}

.step { width: 100%; border-radius: 8px; font-size: 0.8125rem; text-align: start }
.step { scroll-margin: 0.25rem }
.step:hover { background: color-mix(in srgb, var(--paper) 60%, transparent) }
.step[aria-current="step"] { background: var(--paper); box-shadow: 0 0 0 2px var(--ink) }
.step-name { overflow: hidden; text-overflow: ellipsis; white-space: nowrap }

.step-name.own { grid-column: 1 / -1; font-style: italic }

.step:has(.outcome) .verdict { opacity: 0.55 }

.outcome {
  display: inline-flex;
  align-items: center;
  gap: 0.3em;
  color: var(--muted-foreground);
  font-size: 0.75rem;
  font-weight: 600;
}

.outcome.settled { color: var(--safe) }

.progress {
  display: grid;
  gap: 0.4rem;
  padding: 0.25rem 0.7rem 0.5rem;
  font-size: 0.875rem;
  font-weight: 600;
}

.progress progress { width: 100% }
.progress button { background: var(--paper); box-shadow: 0 0 0 1px var(--border) }

.repeats-switch { align-items: center; gap: 0.4rem; font-size: 0.8rem; font-weight: 400 }

.marks { display: flex; flex-wrap: wrap; gap: 0.15rem 0.25rem }

.verdict, .hand-mark, .warning-mark, .carry-over-mark {
  display: inline-flex;
  align-items: center;
  justify-self: start;
  gap: 0.3em;
  padding: 0 0.5em;
  border-radius: 1em;
  color: var(--muted-foreground);
  font-size: 0.75rem;
  font-weight: 600;
  line-height: 1.6;
  white-space: nowrap;
  box-shadow: inset 0 0 0 1px var(--border);
}

.verdict[data-verdict="dangerous"] {
  background: var(--alarm);
  color: var(--paper);
  box-shadow: none;
}

.verdict:is([data-verdict="different"], [data-verdict="heat_differs"], [data-verdict="unpaired"]) {
  background: var(--highlighter);
  color: var(--ink);
  box-shadow: none;
}

.verdict[data-verdict="harmless"] { color: var(--safe); box-shadow: inset 0 0 0 1px currentColor }

.warning-mark { color: var(--ink); box-shadow: inset 0 0 0 1.5px currentColor }
.warning-mark svg { fill: var(--highlighter) }
.carry-over-mark { color: var(--alarm); box-shadow: inset 0 0 0 1.5px currentColor }

.bench { display: grid; grid-template-columns: repeat(2, minmax(0, 1fr)); gap: 0.75rem }
.bench > header { grid-column: 1 / -1; display: grid; gap: 0.15rem }
.bench > header .row { gap: 0.25rem 0.6rem }
.bench h2 { font-size: 1.35rem; overflow-wrap: anywhere }
.add-step, .pairing { margin-inline-start: auto }
.names-switch { align-items: center; gap: 0.4rem; margin-inline-start: auto; font-size: 0.8rem }
.pairing ~ .names-switch { margin-inline-start: 0.5rem }
.add-step { background: var(--paper); box-shadow: 0 0 0 1px var(--border) }
.pairing { color: var(--muted-foreground); font-size: 0.8rem }
.pairing + .pairing { margin-inline-start: 0.5rem }

.offers { max-width: min(24rem, 100vw - 1rem); overflow-wrap: anywhere }
.offers [role="menuitem"] { display: grid; gap: 0; height: auto; white-space: normal }
.offers [role="menuitem"]:disabled { color: var(--muted-foreground); opacity: 1 }

.legend {
  display: flex;
  flex-wrap: wrap;
  gap: 0.1rem 0.9rem;
  padding: 0;
  color: var(--muted-foreground);
  font-size: 0.8rem;
  list-style: none;
}

.legend li { display: flex; align-items: center; gap: 0.3rem; margin: 0 }
.legend i { width: 1.1rem; height: 0.5rem; border-radius: 2px; background: var(--fluid) }
.legend i.differs { height: 0.9rem; border-radius: 0.5rem; background: var(--highlighter) }
.legend svg { width: 1.2rem; height: 1.2rem }
.legend svg.pipe { width: 1.55rem }

.sheet.absent { background: none; border: 1px dashed var(--steel) }

.sheet.absent > p {
  margin: auto;
  max-width: 18rem;
  padding: 1.5rem 1rem 3rem;
  color: var(--muted-foreground);
  text-align: center;
}

.findings {
  flex: 1;
  margin: 0;
  padding: 0;
  overflow: hidden;
  border-top: 1px solid var(--border);
  border-radius: 0 0 9px 9px;
  font-size: 0.85rem;
  list-style: none;
}

.findings li { margin: 0; padding: 0.4rem 0.9rem }
.findings:has(.alarm) { background: color-mix(in srgb, var(--alarm) 10%, var(--paper)) }
.findings .alarm { color: var(--alarm); font-weight: 600 }
.findings .caution { background: var(--highlighter); overflow-wrap: anywhere }

/* Several marks need more than the first column, so the outcome makes way. */
@media (width >= 68rem) {
  .marks:has(> :nth-child(2)) { grid-area: 2 / 1 / auto / -1 }
  .marks:has(> :nth-child(2)) + .outcome { grid-area: 2 / 2; justify-self: end }
  .marks:has(.hand-mark, .carry-over-mark):has(+ .outcome) { padding-inline-end: 4.25rem }
  .marks:has(.hand-mark, .carry-over-mark) + .outcome { align-self: start }
}

@media (width < 68rem) {
  .compare { grid-template-columns: minmax(0, 1fr); padding: 0.75rem }
  .steps { position: static }
  .steps ol { grid-auto-columns: 11rem; grid-auto-flow: column }
  .step { grid-template-columns: minmax(0, 1fr); height: 100%; align-content: start }
  .step-columns { display: none }

  .progress {
    grid-template-columns: auto minmax(0, 1fr) auto;
    align-items: center;
    gap: 0.75rem;
    padding: 0;
  }

  .repeats-switch { grid-column: 1 / -1 }
  .pairing { margin-inline-start: 0 }
}

@media (width < 46rem) {
  .bench { grid-template-columns: minmax(0, 1fr) }
}
