.proposed.left-out > :not(header) { opacity: 0.35 }

.valve-choices {
  flex: 1 1 0;
  min-height: 8rem;
  padding: 0.25rem 0.9rem;
  overflow: auto;
  list-style: none;
}

.valve-choices li {
  display: grid;
  grid-template-columns: minmax(0, 1fr) 7.25rem 7.25rem;
  align-items: center;
  gap: 0.4rem;
  padding: 0.25rem 0;
}

.valve-choices li.muted { display: block }

.valve-choices button {
  flex-direction: column;
  gap: 0;
  height: auto;
  padding: 0.3rem;
  line-height: 1.2;
}

.valve-choices small { color: inherit; font-size: 0.72rem; font-weight: 400; opacity: 0.8 }
.valve-choices button[aria-pressed="true"] { background: var(--ink); color: var(--paper) }

.decision > input { width: auto; margin: 0.25rem 0.9rem 0.75rem }

.decision > header + input { margin-bottom: 0.25rem }

/* An added step lists every valve, and has the room that the twins would take. */
@media (width >= 46rem) {
  .decision > input + .valve-choices { min-height: max(8rem, 100dvh - 23rem) }
}

.decision footer {
  position: sticky;
  bottom: 0;
  background: var(--paper);
  border-radius: 0 0 9px 9px;
  display: flex;
  align-items: center;
  gap: 0.5rem;
  min-height: 3.5rem;
  padding: 0.5rem 0.9rem;
  border-top: 1px solid var(--border);
}

.decision footer p {
  display: flex;
  flex: 1;
  align-items: center;
  gap: 0.35rem;
  font-size: 0.875rem;
}

.decision footer .primary { min-width: 8.5rem }
.decision footer[data-status="settled"] p { color: var(--safe); font-weight: 600 }

@media (width < 46rem) {
  .valve-choices { flex: none; min-height: 0 }
  .valve-choices li { grid-template-columns: minmax(0, 1fr) 6.25rem 6.25rem }
  .decision footer { position: static; flex-wrap: wrap; justify-content: end }
  .decision footer p { flex-basis: 100% }
}
