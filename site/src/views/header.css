header {
  display: flex;
  flex-wrap: wrap;
  align-items: center;
  gap: 0.5rem;
  padding-block: 0.75rem;
}

h1 {
  margin-inline-end: auto;
  font-size: 1.75rem;
}

.best { color: var(--primary); font-size: 0.75rem; font-weight: 700 }

/* In this palette, the look's own pressed button can hardly be told from any other. */
.expedition[aria-pressed="true"] { background: var(--primary); color: var(--primary-foreground) }
.expedition[aria-pressed="true"] .best { color: inherit }

/* A high-contrast theme gives the chosen dive its own colors, which amber may not show against. */
@media (forced-colors: active) {
  [aria-pressed="true"] .best { color: inherit }
}

/* On a phone, the icons share the title's row, which leaves the next for the four best scores. */
@media (width < 32rem) {
  .segmented, .expedition { order: 1 }
  .segmented button, .expedition { gap: 0.25rem; padding-inline: 0.5rem }
}
