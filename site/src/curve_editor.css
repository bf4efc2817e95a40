.line, .grip { fill: none; stroke: var(--color) }
.line { stroke-width: 3 }
.grip { stroke-width: 18; opacity: 0; pointer-events: stroke; cursor: ew-resize; transition: opacity 0.15s }
.grip:hover { opacity: 0.15 }

/* The button is larger than its dot, to be easy to catch. */
.handle {
  position: absolute;
  width: 26px;
  height: 26px;
  min-height: 0;
  padding: 0;
  translate: -50% -50%;
  border-radius: 50%;
  background: none;
  cursor: grab;
  touch-action: none;
  transition: none;
}

.handle::after {
  content: "";
  position: absolute;
  inset: 6px;
  border: 2.5px solid var(--color);
  border-radius: 50%;
  background: var(--panel);
  transition: scale 0.12s;
}

.handle:hover::after { scale: 1.25 }
.handle:active { cursor: grabbing }
.handle[aria-current="true"]::after { background: var(--color) }

.tools { display: flex; flex-wrap: wrap; align-items: center; gap: 0.3rem; min-height: 2rem; outline: none }

/* The keys are only explained while a point has them. */
.keys { display: none; margin-inline-start: auto }
:global(.chart):has(.handle:focus-visible) + .tools .keys { display: block }
