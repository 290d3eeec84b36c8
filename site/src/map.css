.map { justify-content: space-between; }
.map > svg { width: 100%; margin-block: auto; overflow: visible; }

.wire, .forward { fill: none; stroke: var(--tone); }
.wire { opacity: 0.45; }
.forward { stroke-width: 2.5; stroke-dasharray: 2 6; stroke-linecap: round; }

.spark { fill: var(--tone); stroke: var(--card); stroke-width: 1.2; stroke-linejoin: round; }

.node { color: var(--tone, var(--muted-foreground)); }
.node rect { fill: var(--muted); stroke: var(--border); }
.node text { fill: var(--foreground); font-size: 14px; font-weight: 600; }
.node .note { fill: var(--muted-foreground); font-size: 11.5px; font-weight: 400; }

.server rect, .nowhere rect {
  fill: color-mix(in oklab, var(--tone) 14%, var(--card));
  stroke: var(--tone);
  stroke-width: 1.5;
  transition: fill 0.4s, stroke 0.4s;
}

.off { color: var(--muted-foreground); }
.off rect { fill: var(--card); stroke: var(--input); stroke-width: 1; stroke-dasharray: 4 4; }
.off text { fill: var(--muted-foreground); font-weight: 400; }

@media (width < 30rem) {
  .node text { font-size: 19px; translate: -3px 8px; }
  .nowhere text { translate: 0 1px; }
  .node .note { display: none; }
}

@media (prefers-reduced-motion: reduce) {
  .spark { display: none; }
}
