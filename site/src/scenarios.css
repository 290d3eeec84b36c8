ul { margin: 0.75rem 0 0; padding: 0; list-style: none; }
li { display: flex; align-items: center; gap: 1rem; margin: 0; padding: 0.75rem 0; border-top: 1px solid var(--border); }
li div { flex: 1; }
li p { margin: 0.15rem 0; }
li button { min-width: 5rem; }
h3 { font: 600 1.15rem var(--font-serif); }
small { color: var(--muted-foreground); }
