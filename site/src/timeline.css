.timeline { gap: 0.1rem; padding-block: 0.6rem 0.3rem; color: var(--muted-foreground); font-size: 0.75rem; }

.plot { position: relative; flex: 1; min-height: 3.6rem; border-bottom: 1px solid var(--input); border-right: 2px solid var(--failed); }
svg { position: absolute; inset: auto 0 0; width: 100%; height: calc(100% - 0.9rem); }
rect { fill: var(--tone); }

.overlap { position: absolute; inset: 0; padding-left: 0.35rem; border-left: 2px solid var(--new); background: color-mix(in srgb, var(--new) 8%, transparent); color: var(--new-text); font-weight: 600; }
.lease { position: absolute; top: 0; right: 0.35rem; color: var(--failed-text); font-weight: 600; }
.now { position: absolute; top: 0.9rem; bottom: -0.2rem; border-left: 2px solid var(--foreground); }
.mark { position: absolute; width: 0.5rem; height: 0.5rem; border: 1px solid var(--card); background: var(--foreground); translate: -50%; rotate: 45deg; }
.waiting { position: absolute; bottom: 0.4rem; left: 0.75rem; font-size: 0.85rem; }

.ticks { position: relative; height: 1.2rem; }
.ticks span { position: absolute; translate: -50%; white-space: nowrap; }

@media (width < 48rem) {
  .ticks span:nth-child(even) { display: none; }
}
