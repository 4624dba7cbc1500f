/* These lie on white paper, so their color is the same in a dark theme. */
.frame {
  --line: #3b5bdb;
  position: absolute;
  outline: 1px dashed #3b5bdb45;
  outline-offset: 4px;
}

.frame:hover { outline-color: var(--line); }
.frame.selected { z-index: 1; outline: 1.5px solid var(--line); }

.tag {
  display: none;
  position: absolute;
  bottom: calc(100% + 5px);
  left: 4px;
  padding: 0 0.4rem;
  border-radius: 4px 4px 0 0;
  background: var(--line);
  color: white;
  font-size: 0.72rem;
  font-weight: 600;
  white-space: pre;
  pointer-events: none;
}

.tag small { color: #dbe2ff; font-size: inherit; font-weight: normal; }
.frame:hover .tag, .selected .tag { display: block; }

.grip { position: absolute; }
.body { inset: -4px; cursor: move; }

/* A handle is larger than it looks, so that it's easy to catch. */
.grip:not(.body) {
  left: var(--x, 50%);
  top: var(--y, 50%);
  padding: 5px;
  translate: -50% -50%;
}

.grip:not(.body)::after {
  content: "";
  display: block;
  width: 9px;
  height: 9px;
  border: 1.5px solid var(--line);
  border-radius: 2px;
  background: white;
}

.top_left, .left, .bottom_left { --x: -5px; }
.top_right, .right, .bottom_right { --x: calc(100% + 5px); }
.top_left, .top, .top_right { --y: -5px; }
.bottom_left, .bottom, .bottom_right { --y: calc(100% + 5px); }

.top, .bottom { cursor: ns-resize; }
.left, .right { cursor: ew-resize; }
.top_left, .bottom_right { cursor: nwse-resize; }
.top_right, .bottom_left { cursor: nesw-resize; }
