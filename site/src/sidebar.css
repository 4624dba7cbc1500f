aside {
  grid-area: side;
  display: grid;
  grid-template: auto minmax(0, 1fr) / minmax(0, 1fr);
  min-height: 0;
  border-right: 1px solid var(--border);
}

.modes { gap: 0; counter-reset: step; }
.modes :global([role="tab"]) { flex: 1; justify-content: center; height: 2.75rem; margin: 0; }

.modes :global([role="tab"]::before) {
  counter-increment: step;
  content: counter(step) / "";
  width: 1.2rem;
  border-radius: 50%;
  background: var(--accent);
  font-size: 0.7rem;
  line-height: 1.2rem;
}

.modes :global([aria-selected="true"]::before) { background: var(--primary); color: var(--primary-foreground); }

.panel { margin: 0; padding: 0; overflow-y: auto; }
