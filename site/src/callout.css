.callout {
  --fill: #20242c;
  position: absolute;
  translate: -50% calc(-100% - 9px);
  padding: 0.1rem 0.45rem;
  border-radius: 5px;
  background: var(--fill);
  box-shadow: 0 0 0 1px white;
  color: white;
  font-size: 0.78rem;
  font-weight: 600;
  white-space: nowrap;
  pointer-events: none;
}

.callout::after {
  content: "";
  position: absolute;
  top: 100%;
  left: calc(50% - 5px);
  border: 5px solid transparent;
  border-top: 7px solid var(--fill);
}

.chosen { --fill: #3b5bdb; }
