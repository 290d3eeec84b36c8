.verdict { display: grid; justify-items: center; gap: 0.4rem; padding: 0.75rem 0 1rem; color: var(--tone-text); text-align: center; }
.verdict :global(svg) { width: 2.75rem; height: 2.75rem; }
.verdict h2 { margin: 0; font: 600 1.7rem var(--font-serif); }
.verdict p { margin: 0; color: var(--muted-foreground); }

.goals { margin: 0; padding: 0; list-style: none; }
li { display: flex; align-items: center; gap: 0.6rem; margin: 0; padding: 0.55rem 0; border-top: 1px solid var(--border); color: var(--tone-text); }
strong { flex: 1; color: var(--foreground); font-weight: 500; }
small { text-align: right; }
