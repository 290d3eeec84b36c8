ol { max-height: 18rem; margin: 0; padding: 0; overflow-y: auto; list-style: none; }
li { display: flex; align-items: center; gap: 0.75rem; min-height: 2.1rem; margin: 0; border-top: 1px solid var(--border); }
/* The list scrolls by whole pixels, which could otherwise cut the top off an entry. */
li { scroll-margin-top: 2px; }
time { flex: none; width: 4.8rem; color: var(--muted-foreground); font-variant-numeric: tabular-nums; }
span { flex: 1; color: var(--tone-text, inherit); }
s { color: var(--muted-foreground); }

/* On a phone, an entry's words get a line to themselves, below its time and its buttons.
   The entries are taller then, so the list scrolls with the page. */
@media (width < 48rem) {
  ol { max-height: none; }
  li { flex-wrap: wrap; gap: 0 0.5rem; padding-block: 0.15rem 0.4rem; }
  time { flex: 1; }
  span { flex: 1 0 100%; order: 1; }
}
