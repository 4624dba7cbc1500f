.fields { grid-template-columns: repeat(3, 1fr); }

/* The first column is as wide as the longest name needs. */
.rows {
  display: grid;
  grid-template-columns: max-content minmax(0, 1fr) 3.2rem 3.6rem 1.4rem;
  gap: 0.3rem;
  outline: none;
}

.head-row { display: grid; grid-column: 1 / -1; grid-template-columns: subgrid; align-items: center; }
.head-row b { display: flex; gap: 0.4rem; min-width: 2rem; margin-right: 0.3rem; font-size: 0.8rem; }

/* This leaves room for "Light magenta" beside a long name. */
.head-row :global(:is(input, select)) { padding-left: 0.35rem; }
