/* The picture is as large as fits the window's height, beside a panel of a fixed width. */
.page {
  --panel-width: 25rem;
  --around-picture: 8.5rem;
  --picture-width: max(30rem, (100dvh - var(--around-picture)) * 4 / 3);
  max-width: calc(var(--picture-width) + var(--panel-width) + 3rem);
  margin-inline: auto;
  padding: 0 1rem 0.75rem;
}

.has-air { --around-picture: 11.25rem }

main {
  display: grid;
  grid-template-columns: minmax(0, 1fr) var(--panel-width);
  gap: 1rem;
}

.screen {
  display: grid;
  grid-template-columns: minmax(0, 1fr);
  align-content: start;
  gap: 0.625rem;
}

@media (width < 56rem) {
  .page { padding-inline: 0.5rem }
  main { grid-template-columns: minmax(0, 1fr); gap: 0.625rem }
}

/* Beside the picture, the panel takes its height from the picture, and scrolls. */
@media (width >= 56rem) {
  .screen + .panel { contain: size; min-height: min(41rem, 100dvh - 4.75rem); overflow-y: auto }
}
