.map { display: flex; flex-direction: column; gap: 3px; }
header { display: flex; justify-content: space-between; gap: 1rem; font-size: 0.75rem; }

.map-row {
  flex: 1 0 clamp(1.2rem, 3.3vh, 2rem);
  max-height: 3.5rem;
  display: grid;
  grid-template-columns: 2rem minmax(0, 1fr) 4rem;
  font-size: 0.75rem;
  line-height: 1;
}

.map-row b, .total { align-self: end; color: var(--foreground); }
.total { text-align: right; font-variant-numeric: tabular-nums; }

.nozzles { display: flex; color: var(--ink); }

.nozzle {
  position: relative;
  flex: 0 1 2.5rem;
  min-width: 0;
  display: flex;
  align-items: end;
  justify-content: center;
  padding-bottom: 2px;
  cursor: pointer;
}

.nozzle:hover, .traced { z-index: 1; border-radius: 3px; outline: 1px solid var(--ring); }
.nozzle.traced { outline-width: 2px; }

.nozzle i {
  position: absolute;
  bottom: 12px;
  width: min(4px, 70%);
  border-radius: 1px;
  background: currentColor;
  opacity: 0.4;
}

.nozzle::after, .symbol::after {
  content: "";
  box-sizing: border-box;
  width: min(8px, 80%);
  height: 8px;
  border-radius: 4px;
}

/* Nozzles that are too close to tell apart join into a band. */
.dense .nozzle:not(.missing)::after, .dense .nozzle i { width: 100%; border-radius: 0; box-shadow: none; }

.symbol { display: grid; place-items: center; width: 14px; height: 14px; border-radius: 3px; }

.tested::after { background: currentColor; }
.blended::after, .idle::after { box-shadow: inset 0 0 0 1px currentColor; }
.blended::after { background: linear-gradient(transparent 50%, currentColor 50%); }
.blended { background: light-dark(#fff0c2, #463a16); }
.idle { background: light-dark(#ffd9b3, #5a3417); }

.nozzle.missing { z-index: 1; border-radius: 3px; background: var(--destructive-soft); color: var(--destructive); }

.nozzle.missing::after {
  flex: none;
  width: 10px;
  height: 10px;
  margin-bottom: -1px;
  border-radius: 0;
  background: currentColor;
  clip-path: polygon(20% 0, 50% 30%, 80% 0, 100% 20%, 70% 50%, 100% 80%, 80% 100%, 50% 70%, 20% 100%, 0 80%, 30% 50%, 0 20%);
}
