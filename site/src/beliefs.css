header { display: flex; flex-wrap: wrap; align-items: baseline; justify-content: space-between; gap: 0.25rem 1rem; }

.legend .plain-key::before { display: none; }
.legend .plain-key { display: flex; align-items: center; gap: 0.25rem; }

.legend .overstay-key::before {
  outline: 1px solid var(--input);
  background: repeating-linear-gradient(135deg, var(--input) 0 2px, transparent 2px 4px);
}

.beliefs { gap: 0; padding-block: 0.6rem; }
.name span { color: var(--muted-foreground); font-weight: 400; }

.belief-table :global(table) { width: 100%; table-layout: fixed; min-width: 72rem; }
.belief-table :global(td), .belief-table :global(th) { height: auto; padding: 0.12rem 0.15rem; border: 0; background: var(--card); }
.belief-table :global(th) { padding-inline: 0.75rem; }
.belief-table :global(th:first-child) { width: 10.5rem; padding-left: 0.2rem; }

.record, .belief {
  position: relative;
  display: grid;
  gap: 0;
  justify-content: stretch;
  width: 100%;
  padding: 0.15rem 0.5rem 0.25rem;
  overflow: hidden;
  border: 1px solid var(--border);
  border-radius: 0.45rem;
  line-height: 1.2;
  text-align: left;
  white-space: nowrap;
}

small { color: var(--muted-foreground); font-size: 0.78rem; font-variant-numeric: tabular-nums; }
button span { display: flex; align-items: center; justify-content: space-between; font-weight: 600; }

.record { border-color: var(--input); background: var(--card); box-shadow: 0 1px 2px #0002; }
.record:hover { border-color: var(--primary); color: var(--primary-text); }

.belief { color: var(--tone-text); border-color: transparent; background-color: color-mix(in srgb, var(--tone) 7%, var(--card)); }
.belief.has-copy { background-color: color-mix(in srgb, var(--tone) 15%, var(--card)); }
.belief.outdated, .belief:hover { border-color: var(--tone); }
.belief.unused { --tone: var(--input); --tone-text: var(--muted-foreground); }
.belief.unused span { font-weight: 400; }

.belief.overstaying {
  background-image: repeating-linear-gradient(135deg, color-mix(in srgb, var(--tone) 18%, transparent) 0 4px, transparent 4px 9px);
}

.belief i { position: absolute; bottom: 0; left: 0; height: 3px; background: var(--tone); }

@media (width < 48rem) {
  .belief-table :global(table) { min-width: 67rem; }
  .belief-table :global(th:first-child) { width: 5.8rem; }
  .name span { display: none; }
}
