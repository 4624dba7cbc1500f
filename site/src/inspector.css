.inspector { background: var(--muted); }
.area { grid-template-columns: repeat(4, 1fr); }
.settings { grid-template-columns: repeat(3, 1fr); align-items: end; }
