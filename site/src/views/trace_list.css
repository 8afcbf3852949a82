/* The canvas sets the height, and the rows share it out evenly behind the canvas. */
.traces { position: relative; width: 100%; max-width: 32rem; margin-inline: auto; container-type: inline-size }
.ribbons { position: relative; display: block; width: 100%; pointer-events: none }
.rows { position: absolute; inset: 0; display: grid; grid-auto-rows: minmax(0, 1fr) }

.trace {
  position: relative;
  display: grid;
  place-content: center start;
  justify-items: start;
  gap: 0;
  height: auto;
  min-height: 0;
  margin-block: 1px;
  padding: 0 0.5rem;
  border-radius: 7px;
  background: #060f1a;
  font-size: 0.8125rem;
  line-height: 1.2;
}

.trace:disabled { background: #2b2119; color: var(--primary); opacity: 1; cursor: default }
.trace:enabled:hover { background: var(--secondary) }
.trace[aria-pressed="true"] { box-shadow: inset 0 0 0 1.5px #fff3e0 }
.trace small { color: var(--muted-foreground); font-size: 0.6875rem }
.trace em { position: absolute; inset: 0; align-content: center; text-align: center; color: var(--muted-foreground) }

/* The room to the left of the ribbons shrinks with the canvas, so a gap has to shrink too. */
.trace .gap { font-size: min(0.6875rem, 2.95cqw); letter-spacing: -0.01em; white-space: nowrap }
