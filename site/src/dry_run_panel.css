.dry-run {
  display: flex;
  align-items: center;
  gap: 0.75rem;
  padding: 0.6rem 0.8rem;
  border-radius: 0.5rem;
  background: color-mix(in srgb, var(--tone) 11%, var(--card));
  color: var(--tone-text);
}

.dry-run div { display: grid; }
.dry-run :global(.farewells) { margin-top: 0.2rem; color: var(--foreground); }
.dry-run p { margin: 0.2rem 0 0; color: var(--foreground); font-size: 0.9rem; font-weight: 600; line-height: 1.3; }
.dry-run small { color: var(--muted-foreground); }
