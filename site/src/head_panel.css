.fields { grid-template-columns: repeat(3, 1fr); }
.rows { display: grid; gap: 0.3rem; outline: none; }

.head-row {
  display: grid;
  grid-template-columns: 2rem minmax(0, 1fr) 3.6rem 3.6rem 1.4rem;
  gap: 0.3rem;
  align-items: center;
}

.head-row b { display: flex; gap: 0.4rem; font-size: 0.8rem; }
