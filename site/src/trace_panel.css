.identity { margin-right: auto; padding-left: 0.4rem; }
.identity h2 { font-size: 1.6rem; line-height: 1.15; letter-spacing: -0.01em; }

.facts { display: grid; grid-template-columns: auto 1fr; gap: 0.15rem 1rem; margin: 0; font-size: 0.8rem; }
.facts dt { margin: 0; font-weight: normal; color: var(--muted-foreground); }
.facts dd { margin: 0; text-align: right; }
