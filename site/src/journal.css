ol { max-height: 18rem; margin: 0; padding: 0; overflow-y: auto; list-style: none; }
li { display: flex; align-items: center; gap: 0.75rem; min-height: 2.1rem; margin: 0; border-top: 1px solid var(--border); }
time { flex: none; width: 4.8rem; color: var(--muted-foreground); font-variant-numeric: tabular-nums; }
span { flex: 1; color: var(--tone-text, inherit); }
s { color: var(--muted-foreground); }
