.tiles { display: grid; grid-template-columns: repeat(3, 1fr); gap: 0.5rem; }
.tile { flex-direction: column; gap: 0.4rem; height: auto; padding: 0.65rem 0 0.5rem; font-size: 0.8rem; }
.tile svg { width: 40px; height: 26px; }

.blocks { display: grid; grid-auto-rows: max-content; max-height: 14rem; overflow-y: auto; margin-inline: -0.5rem; }

.blocks button {
  display: flex;
  justify-content: space-between;
  align-items: baseline;
  padding: 0.3rem 0.5rem;
  border-radius: 6px;
}

.blocks button:hover { background: var(--secondary); }
.blocks button[aria-pressed="true"] { background: var(--selected); color: var(--primary-text); }
