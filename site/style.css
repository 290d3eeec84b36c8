@import "stet/look";

@palette { color: #0b7f80; gray: warm }

/* Amber is always the old address, teal the new one, and red a trip that fails. */
:root {
  --old: light-dark(#d98a12, #f0ad45);
  --new: light-dark(#0f9c98, #3fd0c5);
  --failed: light-dark(#dc3a4d, #ff7080);
  --old-text: light-dark(#8f5400, #f5c06f);
  --new-text: light-dark(#066a68, #6fe0d7);
  --failed-text: light-dark(#b21f33, #ff99a4);
  --font-serif: "Iowan Old Style", Charter, Georgia, serif;
  --font-size: 14px;
  --gutter: 1rem;
}

.tone-old { --tone: var(--old); --tone-text: var(--old-text); }
.tone-new { --tone: var(--new); --tone-text: var(--new-text); }
.tone-failed { --tone: var(--failed); --tone-text: var(--failed-text); }

body { background: light-dark(#f4f0e8, #12110f); }

.console {
  display: grid;
  grid-template-columns: minmax(0, 1fr);
  gap: 0.75rem;
  max-width: 100rem;
  margin-inline: auto;
  padding: 0.75rem var(--gutter) 2rem;
}

.overview { display: grid; grid-template-columns: minmax(0, 1fr) 17rem 17rem; gap: 0.75rem; }
.stage { display: grid; grid-template-columns: minmax(0, 25fr) minmax(0, 38fr) minmax(0, 24fr); gap: 0.75rem; }
.cards { display: grid; gap: 0.75rem; }

@media (width < 78rem) {
  .overview, .cards { grid-template-columns: repeat(2, minmax(0, 1fr)); }
  .overview > :first-child, .cards { grid-column: 1 / -1; }
  .stage { grid-template-columns: minmax(0, 2fr) minmax(0, 3fr); }
}

@media (width < 48rem) {
  :root { --gutter: 0.6rem; }
  .overview, .stage, .cards { grid-template-columns: minmax(0, 1fr); }
  .stage { order: -1; }
}

.toasts { width: min(32rem, 100vw - 2rem); }
.toast { border: 2px solid var(--primary); font-weight: 600; }
.toast[data-kind="error"] { border-color: var(--failed); }

/* On a wide screen, toasts go over the timeline, where they cover no controls. */
@media (width >= 78rem) {
  .toasts { --toasts-inset: 4.75rem auto auto var(--gutter); }
}

/* Toasts and Stet's own notices are drawn above a dialog, so they're hidden while one is open.
   If the :has() selected them itself, the whole page would be restyled at each frame of Run. */
:root:has(dialog[open]) { --notices: hidden; }
.toasts, #notices { visibility: var(--notices, visible); }

.panel {
  display: flex;
  flex-direction: column;
  gap: 0.5rem;
  min-width: 0;
  padding: 0.75rem 1rem;
  border: 1px solid var(--border);
  border-radius: 0.75rem;
  background: var(--card);
}

.panel h2 { font-size: 0.95rem; }
.panel p { margin: 0; }

.legend {
  display: flex;
  flex-wrap: wrap;
  justify-content: center;
  gap: 0.1rem 1rem;
  margin: 0;
  padding: 0;
  list-style: none;
  color: var(--muted-foreground);
  font-size: 0.78rem;
}

.legend li { margin: 0; }

.legend li::before {
  content: "";
  display: inline-block;
  width: 0.65rem;
  height: 0.65rem;
  margin-right: 0.35rem;
  border-radius: 3px;
  background: var(--tone);
}

dialog { width: min(34rem, 100vw - 2rem); }
.wide-dialog { width: min(60rem, 100vw - 2rem); max-width: none; }
:root:has(:modal) { overflow: hidden; }

.choices { display: flex; flex-flow: row wrap; gap: 0.4rem; padding: 0; border: 0; }
.choices.two { display: grid; grid-template-columns: repeat(auto-fit, minmax(14rem, 1fr)); }

/* On a phone, a dialog is packed tighter, so that its dry run and its buttons stay in view. */
@media (width < 48rem) {
  dialog:has(.dry-run, .help) { width: min(34rem, 100vw - 1rem); max-width: none; padding: 1rem; }
  dialog form { gap: 0.6rem; }
  dialog form p, .help p { margin: 0; }
  .help { --gap: 0.6rem; }
  .help p { line-height: 1.3; }
  .choices { gap: 0.3rem; }
  .choices.two { grid-template-columns: repeat(auto-fit, minmax(10rem, 1fr)); }
}

/* The mail log's rows scroll, so that its toolbar and its buttons stay in view. */
.wide-dialog div:has(> table) { max-height: max(12rem, 100dvh - 20rem); }
