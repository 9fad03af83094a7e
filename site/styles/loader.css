.loader {
  display: grid;
  grid-template-columns: repeat(2, minmax(0, 1fr));
  gap: 0.75rem;
  width: min(84rem, 100% - 1.5rem);
  margin: 0 auto 2rem;
}

.loader > header {
  position: sticky;
  top: 0;
  z-index: 3;
  grid-column: 1 / -1;
  display: flex;
  flex-wrap: wrap;
  align-items: center;
  gap: 0.5rem;
  padding: 0.9rem 0 0.4rem;
  background: var(--desk);
}

.loader hgroup { flex: 1 1 24rem }
.loader h2 { font-size: 1.35rem }

.document {
  --code-min-height: 16rem;
  --code-max-height: 16rem;
  gap: 0.5rem;
  padding: 0.25rem 0.9rem 0.9rem;
}

.document > header { flex-wrap: wrap; gap: 0.25rem 0.4rem; padding-inline: 0 }
.document > header h3 { flex: 1 }
.document.dropping { outline: 2px dashed var(--ink) }

.reading {
  max-height: 16rem;
  padding: 0;
  overflow: auto;
  font-size: 0.875rem;
  font-weight: 600;
  list-style: none;
  overflow-wrap: anywhere;
}

.reading .good { display: flex; align-items: center; gap: 0.3rem; color: var(--safe) }

.reading .caution {
  margin-top: 0.25rem;
  padding: 0.25rem 0.5rem;
  background: var(--highlighter);
  font-weight: 400;
}

.reading .bad { color: var(--alarm) }
.format { color: var(--muted-foreground); font-size: 0.85rem }
.format p + p { margin-top: 0.4rem }

.preview > .diagram { margin-block: auto; padding: 0.5rem }
.preview > p { margin: auto; padding: 2rem; color: var(--muted-foreground) }
.diagram .grid path { stroke: var(--border) }
.diagram .grid text { fill: var(--muted-foreground); font-size: 12px }

@media (width < 46rem) {
  .loader { grid-template-columns: minmax(0, 1fr) }
  .loader > header { position: static }
  .document > header h3 { flex-basis: 100% }
}
