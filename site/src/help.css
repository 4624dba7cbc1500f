.help {
  display: grid;
  grid-template-columns: repeat(auto-fit, minmax(16rem, 1fr));
  gap: 0 2.5rem;
  font-size: 0.85rem;
}

h3 { margin: 0.9rem 0 0.25rem; font-size: 0.9rem; }
p { margin: 0; color: var(--muted-foreground); }
