.coverage {
  grid-area: coverage;
  display: grid;
  grid-template-columns: 14.5rem minmax(0, 1fr);
  gap: 1rem 1.75rem;
  padding: 0.9rem 1.1rem;
  border-top: 1px solid var(--border);
}

.summary { display: flex; flex-direction: column; gap: 0.3rem; }
.summary button { margin-top: auto; }

h2 { margin: 0; font-size: 0.9rem; line-height: 1.2; white-space: nowrap; }
h2 strong { font-size: 1.8rem; letter-spacing: -0.02em; }
h2 span { color: var(--foreground); }

/* The height is fixed, or the stage would change its size in the middle of a drag. */
.verdict { height: 3lh; margin: 0; overflow: auto; font-size: 0.8rem; line-height: 1.35; }
.verdict span { white-space: nowrap; }

.legend { display: grid; gap: 0.15rem; margin: 0; padding: 0; font-size: 0.8rem; }
.legend li { display: flex; align-items: center; gap: 0.5rem; margin: 0; }
.legend b { margin-left: auto; font-variant-numeric: tabular-nums; }

@media (max-width: 40rem) {
  .coverage { grid-template-columns: minmax(0, 1fr); }
  .verdict { height: auto; }
}
