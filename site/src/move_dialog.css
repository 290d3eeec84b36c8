.dry-run {
  display: flex;
  align-items: center;
  gap: 0.75rem;
  padding: 0.6rem 0.8rem;
  border-radius: 0.5rem;
  background: color-mix(in srgb, var(--tone) 11%, var(--card));
  color: var(--tone-text);
}

.dry-run div { display: grid; }
.dry-run :global(.farewells) { margin-top: 0.2rem; color: var(--foreground); }
.dry-run p { margin: 0.2rem 0 0; color: var(--foreground); font-size: 0.9rem; font-weight: 600; line-height: 1.3; }
.dry-run small { color: var(--muted-foreground); }

.choice {
  display: flex;
  align-items: center;
  gap: 0.45rem;
  margin: 0;
  padding: 0.4rem 0.65rem;
  border: 1px solid var(--border);
  border-radius: 0.5rem;
  font-weight: 400;
  cursor: pointer;
}

.choice:has(:checked) { border-color: var(--primary); background: color-mix(in srgb, var(--primary) 9%, var(--card)); }

@media (width < 48rem) {
  .choice { gap: 0.25rem; padding-inline: 0.35rem; font-size: 0.93em; }
}
