.plan { contain: content; display: grid; grid-template-columns: minmax(0, 3fr) minmax(0, 2fr); gap: 1rem 2rem; }
.steps, .rehearsal { display: flex; flex-direction: column; gap: 0.5rem; }
.steps:only-child { grid-column: 1 / -1; }
h2 small { margin-left: 0.3rem; color: var(--muted-foreground); font-weight: 400; }

ol { margin: 0; padding: 0; list-style: none; }
li { margin: 0; }

ol li { display: flex; align-items: center; gap: 0.25rem 0.5rem; min-height: 2.1rem; padding-block: 0.15rem; border-top: 1px solid var(--border); }
time { flex: none; width: 5.4rem; color: var(--muted-foreground); font-variant-numeric: tabular-nums; }
ol div { display: grid; flex: 1; }
ol small { color: var(--muted-foreground); }

.rehearsal :global(.goals li) { padding-block: 0.3rem; }
.next-loss { color: var(--tone-text, var(--muted-foreground)); }

/* On a phone, a step's words get a line to themselves, below its time and its buttons. */
@media (width < 48rem) {
  .plan { grid-template-columns: minmax(0, 1fr); }
  ol li { flex-wrap: wrap; row-gap: 0; padding-bottom: 0.4rem; }
  time { flex: 1; }
  ol div { flex: 1 0 100%; order: 1; }
}
