body { background: var(--desk) }
:where(.app) :where(p, h2, h3, ul, ol, li) { margin-block: 0 }
.app { display: flex; flex-direction: column; min-height: 100dvh }

.top-bar {
  display: flex;
  flex-wrap: wrap;
  align-items: center;
  gap: 0 0.75rem;
  padding: 0 1.25rem;
  min-height: 3.5rem;
  background: var(--paper);
  border-bottom: 1px solid var(--border);
}

.top-bar > svg { width: 1.75rem; height: 1.75rem; color: var(--pasteurized) }
.top-bar hgroup { display: block; min-width: 0 }
.top-bar h1 { font-size: 1.05rem; line-height: 1.2 }
.top-bar hgroup p { margin: 0; font-size: 0.8rem; line-height: 1.2 }

.top-bar [role="tablist"] { align-self: stretch; margin: 0 0 0 2rem; border: 0; box-shadow: none }
.top-bar [role="tab"] { height: auto }
[role="tabpanel"] { margin: 0; padding: 0 }
.tools { display: flex; margin-inline-start: auto }
.app > .alert { margin: 0.75rem 1.25rem 0 }

/* A message goes over the page's name, which is the one corner that never has a control. */
.toasts { --toasts-inset: 0.25rem auto auto 0.75rem; width: 18rem }
.toast { padding-block: 0.3rem }

/* A white sheet on the desk, with a heading along its top. */
.sheet {
  display: flex;
  flex-direction: column;
  min-width: 0;
  background: var(--paper);
  border: 1px solid var(--border);
  border-radius: 10px;
}

.sheet > header {
  display: flex;
  align-items: center;
  gap: 0.6rem;
  min-height: 2.6rem;
  padding: 0.3rem 0.5rem 0 0.9rem;
}

.sheet > header h3 { font-size: 1rem; white-space: nowrap }

.sheet > header p {
  flex: 1;
  min-width: 0;
  color: var(--muted-foreground);
  font-size: 0.875rem;
  line-height: 1.2;
  overflow-wrap: anywhere;
}

.help { width: min(38rem, 100% - 2rem); max-width: none }
.help > header { display: flex; align-items: center; justify-content: space-between }
.help > * + * { margin-top: 0.75rem }
.meanings { display: grid; grid-template-columns: auto 1fr; gap: 0.4rem 1rem }
.meanings dt { color: inherit; font-size: inherit; font-weight: 600 }
.meanings :is(dt, dd) { margin: 0 }

@media (width < 46rem) {
  .sheet[data-side] > header {
    display: grid;
    grid-template-columns: minmax(0, 1fr) auto;
    gap: 0 0.5rem;
    padding-top: 0.5rem;
  }

  .sheet[data-side] > header button { grid-area: 1 / 2 / 3 }
  .toasts { --toasts-inset: -0.25rem auto auto 0.75rem }
  .top-bar { column-gap: 0.5rem; padding: 0.5rem 0.75rem 0 }
  .top-bar hgroup { flex: 1 0 calc(100% - 2.5rem) }
  .top-bar [role="tab"] { min-height: 2.5rem; padding-inline: 0 }
  .tools button { width: 1.9rem; min-width: 0; padding: 0 }
  .top-bar [role="tablist"] { flex: 1 1 auto; gap: 0.9rem; margin: 0 }
}
