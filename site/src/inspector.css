.inspector { background: var(--muted); }
.area { grid-template-columns: repeat(4, 1fr); }
.settings { grid-template-columns: repeat(3, 1fr); align-items: end; }
.labels { grid-column: span 2; align-self: center; }
