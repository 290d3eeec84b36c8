.server-card { justify-content: space-between; gap: 0.35rem; box-shadow: inset 0 3px 0 var(--tone); }

header { display: flex; align-items: center; justify-content: space-between; gap: 0.5rem; }
h2 { display: flex; align-items: center; gap: 0.4rem; }
.headline { color: var(--tone-text); font-size: 1.3rem; font-variant-numeric: tabular-nums; }

/* There's room for two lines, so that the buttons stay put as the countdown changes length. */
.detail { min-height: 2lh; color: var(--muted-foreground); font-size: 0.88rem; line-height: 1.3; font-variant-numeric: tabular-nums; }

.blockers { display: flex; gap: 0.3rem; margin: 0; padding: 0; list-style: none; }

.blockers li {
  display: grid;
  flex: 1;
  margin: 0;
  padding: 0.2rem 0;
  border-radius: 0.4rem;
  background: color-mix(in srgb, var(--tone) 14%, var(--card));
  color: var(--tone-text);
  font-size: 0.75rem;
  line-height: 1.25;
  text-align: center;
}

.blockers strong { font-size: 1rem; font-variant-numeric: tabular-nums; }
.blockers .clear { background: var(--muted); color: var(--muted-foreground); }

.controls { display: flex; flex-flow: row wrap; justify-content: space-between; gap: 0.3rem; margin: 0; padding: 0; border: 0; }
.planned { display: flex; align-items: center; gap: 0.4rem; min-height: 1.75rem; padding-inline: 0.6rem; color: var(--muted-foreground); font-size: 0.88rem; }
