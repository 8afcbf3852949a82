/* The canvas sets the height, and the rows share it out evenly behind the canvas. */
.traces { position: relative; width: 100%; max-width: 32rem; margin-inline: auto; container-type: inline-size }
.ribbons { position: relative; display: block; width: 100%; pointer-events: none }
.rows { position: absolute; inset: 0; display: grid; grid-auto-rows: minmax(0, 1fr) }

.trace {
  position: relative;
  display: grid;
  place-content: center start;
  justify-items: start;
  gap: 0;
  height: auto;
  min-height: 0;
  margin-block: 1px;
  padding: 0 0.5rem;
  border-radius: 7px;
  background: #060f1a;
  font-size: 0.8125rem;
  line-height: 1.2;
}

.trace:disabled { background: #2b2119; color: var(--primary); opacity: 1; cursor: default }
.trace:enabled:hover { background: var(--secondary) }
.trace[aria-pressed="true"] { box-shadow: inset 0 0 0 1.5px #fff3e0 }
.trace small { color: var(--muted-foreground); font-size: 0.6875rem }
.trace em { position: absolute; inset: 0; align-content: center; text-align: center; color: var(--muted-foreground) }

/* The room to the left of the ribbons shrinks with the canvas, so a gap has to shrink too. */
.trace .gap { font-size: min(0.6875rem, 2.95cqw); letter-spacing: -0.01em; white-space: nowrap }

/* A high-contrast theme can't recolor the canvas, so the rows keep the dark that it's painted for. */
@media (forced-colors: active) {
  .traces { forced-color-adjust: none; color-scheme: dark; border-radius: 7px; background: var(--card) }
  .trace { border: 0 }
  .trace:enabled, .trace small, .trace em { color: white }
  .trace:focus-visible { outline: 2px dashed #8fd8ff; outline-offset: -2px }

  /* A pale frame would be lost against a light theme's page. */
  .trace[aria-pressed="true"] { box-shadow: inset 0 0 0 1.5px var(--primary), inset 4px 0 var(--primary) }
  .trace[aria-pressed="true"] strong {
    margin-inline: -2px;
    padding-inline: 2px;
    border-radius: 3px;
    background: var(--primary);
    color: var(--primary-foreground);
  }

  /* This shows through the guides, which makes them brighter. */
  .ribbons { filter: drop-shadow(0 0 0 white) }
}
