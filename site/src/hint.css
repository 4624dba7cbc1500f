.hint {
  margin: 0;
  padding: 0.4rem 1.1rem;
  border-bottom: 1px solid var(--border);
  background: var(--muted);
  color: var(--muted-foreground);
  font-size: 0.8rem;

  /* The words change as a drag begins, and that mustn't move the page. */
  box-sizing: content-box;
  height: 1lh;
  overflow: hidden;
}

button { font-size: inherit; line-height: inherit; }

@media (max-width: 34rem) {
  .hint { height: 2lh; }
}
