.fields { grid-template-columns: repeat(3, 1fr); }
.rows { display: grid; gap: 0.3rem; outline: none; }

.head-row {
  display: grid;
  grid-template-columns: 2.3rem minmax(0, 1fr) 4rem 4rem 1.6rem;
  gap: 0.3rem;
  align-items: center;
}

.head-row b { padding-left: 0.4rem; border-left: 4px solid; font-size: 0.8rem; }
