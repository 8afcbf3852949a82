.stage {
  position: relative;
  isolation: isolate;
  container-type: inline-size;
  aspect-ratio: 4 / 3;
  overflow: hidden;
  border-radius: 14px;
  background: #04101d;
  box-shadow: 0 0 0 1px var(--border);
  user-select: none;
}

canvas {
  position: absolute;
  inset: 0;
  width: 100%;
  height: 100%;
  transition: opacity 1s;
}

canvas:not(.delays) { z-index: -2 }
.dimmed { opacity: 0.25 }
.delays { pointer-events: none }

/* The dark shows through the family tree's dimmed seabed, and the crabs are painted for it. */
@media (forced-colors: active) {
  .stage { forced-color-adjust: none }
  .stage > :global(*) { forced-color-adjust: auto }
}
