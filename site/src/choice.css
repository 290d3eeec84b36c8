.choice {
  display: flex;
  align-items: center;
  gap: 0.45rem;
  margin: 0;
  padding: 0.4rem 0.65rem;
  border: 1px solid var(--border);
  border-radius: 0.5rem;
  font-weight: 400;
  cursor: pointer;
}

.choice:has(:checked) { border-color: var(--primary); background: color-mix(in srgb, var(--primary) 9%, var(--card)); }

@media (width < 48rem) {
  .choice { gap: 0.25rem; padding-inline: 0.35rem; font-size: 0.93em; }
}
