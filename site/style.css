@import "stet/look";

/* The frame is nearly colorless, so that the inks stand out. */
@palette { color: #3b5bdb; gray: cool; buttons: ink }

:root {
  --font-size: 14px;
  --spacing: 3.6px;
  --mono: ui-monospace, "SF Mono", "Cascadia Mono", "Liberation Mono", monospace;
}

/* These are the pieces that the side panels are made of. */
.group { display: grid; gap: 0.7rem; padding: 0.9rem 1rem; }
.group + .group { border-top: 1px solid var(--border); }
.group > header { display: flex; align-items: center; gap: 0.25rem; min-height: 1.75rem; }
.group h2 { margin: 0 auto 0 0; font-size: 0.92rem; }

.fields { display: grid; grid-template-columns: 1fr 1fr; gap: 0.6rem; }
.fields label { gap: 0.2rem; font-size: 0.8rem; }
.wide-field { grid-column: 1 / -1; }
.group :is(input:not([role="switch"]), select) { width: 100%; min-width: 0; }
.group input[type="number"] { padding-right: 0.15rem; }

.note { margin: 0; font-size: 0.8rem; line-height: 1.4; color: var(--muted-foreground); }

.two-lines { display: grid; padding-block: 0.3rem; text-align: left; line-height: 1.3; }
.two-lines small { font-weight: normal; color: var(--muted-foreground); }

.advice {
  margin: 0;
  padding: 0.5rem 0.65rem;
  border-radius: 6px;
  background: var(--secondary);
  font-size: 0.8rem;
  line-height: 1.4;
}

.advice.caution { background: var(--warning-soft); color: var(--warning); }

/* An element's color is an ink's. Black would vanish on a dark panel, so it's lightened there. */
.inked { --ink: light-dark(currentColor, oklch(from currentColor max(l, 0.72) c h)); }
.swatch { flex: none; align-self: stretch; width: 4px; border-radius: 2px; background: var(--ink); }
