.marker {
  position: absolute;
  height: auto;
  min-width: 0;
  min-height: 0;
  aspect-ratio: 1;
  padding: 0;
  translate: -50% -50%;
  border-radius: 50%;
  background: none;
  opacity: 1;
  transition: box-shadow 150ms;
}

.marker:enabled { cursor: pointer }
.marker:disabled { cursor: default }
.subject { box-shadow: 0 0 0 2px var(--primary) }
.marker[aria-pressed="true"] { box-shadow: 0 0 0 2px #fff3e0, 0 0 18px rgb(255 243 224 / 0.35) }

.name {
  position: absolute;
  top: 84%;
  left: 50%;
  translate: -50% -35%;
  padding: 0 0.55em;
  border-radius: 1em;
  background: rgb(4 12 22 / 0.85);
  color: #e6eef5;
  font-size: clamp(0.625rem, 1.5cqw, 0.875rem);
  font-weight: 600;
  line-height: 1.45;
  white-space: nowrap;
  opacity: 0;
  pointer-events: none;
}

.subject .name { background: var(--primary); color: #1a1208 }
.named .name, .marker:focus-visible .name, .revealed .marker:focus .name { opacity: 1 }
:not(.revealed) > .marker:has(.flag) .name { opacity: 1 }
.marker[aria-pressed="true"] .name { background: #fff3e0; color: #1a1208 }

/* The arrows' delays lie just where a ring and the foot of a name would be. */
.revealed .marker[aria-pressed="true"] { box-shadow: none; background: rgb(255 243 224 / 0.14) }
.revealed .name { top: 89%; translate: -50% -100%; line-height: 1.25 }

/* In the family tree, a name below its crab would run into a delay. */
.family-tree .name { top: 60%; left: 90%; translate: 0 -50% }
.family-tree .leftward { left: 10%; translate: -100% -50% }

.flag {
  position: absolute;
  left: 50%;
  translate: -50%;
  display: grid;
  place-items: center;
  width: max(1rem, 26%);
  aspect-ratio: 1;
  border-radius: 50%;
  color: #1a1208;
}

.flag :global(svg) { width: 66%; height: 66% }
.crown { background: #ffd646 }
.accused { bottom: 86%; rotate: 180deg; background: #fff3e0 }

/* From the accusation on, paint/ finds a place for each flag, and for the names that fit. */
.marker .placed {
  inset: 50% auto auto 50%;
  translate: calc(var(--x) * 1cqw - 50%) calc(var(--y) * 1cqw - 50%);
}

.flag.placed { width: calc(var(--width) * 1cqw); rotate: none }
.revealed .flag.placed { pointer-events: none }
.accused.placed :global(svg) { rotate: calc(var(--turn) * 1rad) }

/* The name of a crab that has the pointer or the focus is in front of the other names. Those go
   back, since it would pass the delays if it came forward. */
.revealed .marker:not(:hover, :focus), .revealed .flag.placed { z-index: -1 }

@media (hover: hover) {
  .marker[aria-pressed="false"]:enabled:hover { box-shadow: 0 0 0 1.5px rgb(255 243 224 / 0.45) }
  .marker:enabled:hover .name { opacity: 1 }
}
