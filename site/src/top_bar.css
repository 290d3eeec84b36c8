.top-bar {
  position: sticky;
  top: 0;
  z-index: 5;
  display: flex;
  flex-wrap: wrap;
  align-items: center;
  justify-content: space-between;
  gap: 0.5rem 1.5rem;
  padding: 0.6rem var(--gutter);
  border-bottom: 1px solid var(--border);
  background: var(--card);
}

h1 { font: 600 1.25rem/1.2 var(--font-serif); }
hgroup p { margin: 0; color: var(--muted-foreground); font-size: 0.85rem; }
.old-brand { color: var(--old-text); font-weight: 600; }
.new-brand { color: var(--new-text); font-weight: 600; }

.menu { display: flex; margin-right: auto; }

.time { display: flex; flex-wrap: wrap; align-items: center; gap: 0.5rem; }
.clock { display: grid; min-width: 11rem; margin-right: 0.5rem; text-align: right; font-variant-numeric: tabular-nums; }
.clock strong { font-size: 1.4rem; line-height: 1.15; }
.clock small { color: var(--muted-foreground); }
.play { min-width: 6rem; }

@media (width < 78rem) {
  .time { flex: 1 0 100%; }
  .clock { min-width: 0; margin-right: auto; text-align: left; }
}

/* On a phone the title scrolls away, and only the clock and its controls stay. */
@media (width < 48rem) {
  .top-bar { top: -3.1rem; column-gap: 0; }
  hgroup { height: 2.5rem; }
  h1 { font-size: 1.05rem; }
  hgroup p { font-size: 0.78rem; }
  .menu { margin: 0; }
  .menu button { padding-inline: 0.3rem; font-size: 0.85rem; }
  .time { gap: 0.35rem; }
  .clock { flex: 1 0 55%; }
  .time > button { flex: 1; padding-inline: 0.4rem; }
  .segmented button { padding-inline: 0.5rem; }
}

/* Where the bar would leave no room for an entry of the journal, all of it scrolls away. */
@media (height < 15rem), (width < 30rem) and (height < 24rem) {
  .top-bar { position: static; }
}
