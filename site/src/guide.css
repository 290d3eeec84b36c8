.guide { font-size: 0.9rem; }
.story { font: 1.02rem/1.35 var(--font-serif); }

ol, ul { margin: 0; padding: 0; list-style: none; }
li { margin: 0; }

.outages { padding: 0.45rem 0.6rem; border-radius: 0.5rem; background: color-mix(in srgb, var(--tone) 11%, var(--card)); color: var(--tone-text); font-size: 0.85rem; line-height: 1.35; }

ol { display: flex; flex: 1; flex-direction: column; justify-content: space-between; }
ol li { display: flex; gap: 0.5rem; padding: 0.1rem 0.5rem; color: var(--muted-foreground); }
ol li > :global(svg) { flex: none; margin-top: 0.15rem; }
ol strong { font-weight: 400; }
.done > :global(svg) { color: var(--new); }

ol .current { padding-block: 0.4rem 0.5rem; border-radius: 0.5rem; background: color-mix(in srgb, var(--primary) 9%, var(--card)); color: var(--foreground); }
.current strong { font-weight: 700; }
.current p { font-size: 0.85rem; line-height: 1.35; }

.item-buttons { display: flex; flex-wrap: wrap; gap: 0.3rem; margin-top: 0.35rem; }
.item-buttons:not(:has(button)) { display: none; }
.item-buttons button { border: 1px solid var(--primary); background: var(--card); color: var(--primary-text); }
.repair p { flex: 1 0 100%; }
