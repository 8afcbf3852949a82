@import "stet/look";

@palette { color: #ffab5e; gray: cool }

/* The page is always dark, but a printout is light. */
:root {
  --background: light-dark(white, #050c15);
  --card: light-dark(white, #0b1724);
  --popover: light-dark(white, #101f2f);
  --muted: light-dark(white, #101f2f);
  --secondary: light-dark(white, #16293c);
  --accent: light-dark(white, #1a3046);
  --border: #1b2d40;
  --primary: #ffab5e;
  --primary-hover: #ffc187;
  --primary-foreground: #241200;
  --radius: 9px;
  --font-heading: "Iowan Old Style", "Palatino Linotype", Palatino, Georgia, serif;
}

h1, h2 {
  margin: 0;
  color: #fff3e0;
}

/* Each phase of a round fills the same panel. */
.panel {
  display: flex;
  flex-direction: column;
  gap: 0.75rem;
  padding: 1rem;
  border: 1px solid var(--border);
  border-radius: 14px;
  background: var(--card);
}

.panel.alone { grid-column: 1 / -1; width: 100%; max-width: 30rem; margin: min(10vh, 6vw) auto 0 }
.panel.alone h2 { outline: none }
.panel > * { flex-shrink: 0 }
.panel h2 { font-size: 1.5rem }
.panel p { margin: 0 }

.panel .step {
  color: var(--primary);
  font-size: 0.75rem;
  font-weight: 600;
  letter-spacing: 0.08em;
}

.actions { display: flex; flex-wrap: wrap; gap: 0.5rem }
.actions > button:not(.icon) { flex: 1 1 auto }

/* A notice stays clear of the panel's buttons. */
.toasts { --toasts-inset: auto 1rem 9rem auto }
