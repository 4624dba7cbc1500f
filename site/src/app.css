.app {
  display: grid;
  grid-template:
    "bar bar" auto
    "side stage" minmax(16rem, 1fr)
    "side coverage" auto / 22rem minmax(0, 1fr);
  height: 100dvh;
}

.bar {
  grid-area: bar;
  display: flex;
  align-items: center;
  gap: 0.6rem;
  padding: 0.55rem 1rem;
  border-bottom: 1px solid var(--border);
}

h1 { margin: 0 auto 0 0; font-size: 1rem; }

@media (max-width: 56rem) {
  .app { grid-template: "bar" auto "stage" min(75vw + 3rem, 70dvh) "side" auto "coverage" auto / minmax(0, 1fr); height: auto; }
  .bar { gap: 0.3rem; padding-inline: 0.7rem; }
  h1 { margin-left: 0.2rem; font-size: 0.8rem; line-height: 1.15; }
}
