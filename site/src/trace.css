.trace { margin: 1rem 0; padding: 0; list-style: none; }

li { position: relative; display: grid; margin: 0 0 0 0.4rem; padding: 0 0 0.9rem 1.2rem; border-left: 2px solid var(--tone); }

li::before {
  content: "";
  position: absolute;
  top: 0;
  left: calc(-0.45rem - 1px);
  width: 0.9rem;
  height: 0.9rem;
  border: 2px solid var(--tone);
  border-radius: 50%;
  background: var(--card);
}

strong { margin-top: -0.25rem; }
small { color: var(--muted-foreground); }

.ending { padding-bottom: 0; border-color: transparent; color: var(--tone-text); }
.ending::before { background: var(--tone); }
