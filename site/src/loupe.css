canvas {
  width: 100%;
  height: 6.5rem;
  border-radius: 8px;
  background: white;
  box-shadow: 0 0 0 1px #c6ccd6;
}
