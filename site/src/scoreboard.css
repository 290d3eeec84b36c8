.totals { justify-content: space-between; gap: 0.1rem; padding-block: 0.6rem; }
header { display: flex; align-items: baseline; justify-content: space-between; }
.link { font-size: 0.82rem; font-variant-numeric: tabular-nums; }

dl { display: grid; grid-template-columns: repeat(3, 1fr); gap: 0.5rem; margin: 0; }
dl div { display: flex; flex-direction: column-reverse; }
dt { color: var(--muted-foreground); font-size: 0.78rem; font-weight: 400; }
dd { margin: 0; color: var(--tone-text); font-size: 1.4rem; font-weight: 700; line-height: 1.2; font-variant-numeric: tabular-nums; }
.zero dd { color: var(--muted-foreground); font-weight: 400; }
