.stage {
  --grid: light-dark(#c9cfda, #2b303a);
  grid-area: stage;
  position: relative;
  display: grid;
  grid-template-rows: auto 1fr;
  background: radial-gradient(var(--grid) 1px, transparent 1.2px) 0 0 / 16px 16px, light-dark(#e6e9ef, #14161b);
}

#surface {
  position: relative;
  overflow: clip;
  isolation: isolate;
  touch-action: none;
  user-select: none;
}

.tracing { cursor: crosshair; }

.paper {
  position: absolute;
  background: white;
  box-shadow: 0 1px 2px #0002, 0 8px 28px #0002;
}

canvas { position: absolute; width: 100%; height: 100%; }
