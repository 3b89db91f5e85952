@import "stet/look";

@palette { color: #1f7a8c; gray: warm }

:root {
  --font-heading: "Iowan Old Style", "Palatino Linotype", Palatino, Georgia, "Liberation Serif", serif;
  --radius: 12px;
  --background: light-dark(#fffaf0, #1c1c28);
  --popover: var(--background);
  --secondary: light-dark(#f1e8d6, #2a2a3b);
  --muted: var(--secondary);
  --border: light-dark(#e6dcc8, #38384c);

  /* What state a bridge is in. White text can be read on each. */
  --sound: #23804a;
  --droop: #5b63a8;
  --strain: #b85a00;
  --trouble: #c2303a;
}

main {
  display: grid;
  grid-template:
    "masthead masthead" auto
    "stage ledger" minmax(0, 1fr) / minmax(0, 1fr) min(21.5rem, 42vw);
  height: 100dvh;
  overflow: hidden;
}

@media (max-width: 760px) and (orientation: portrait) {
  main { grid-template: "masthead" auto "stage" minmax(0, 1fr) "ledger" 24dvh / minmax(0, 1fr) }
}

.stage {
  grid-area: stage;
  position: relative;
  overflow: clip;
  container-type: inline-size;
}

/* Each thing at the foot of the sky has a cell of its own, so that none can cover another. */
.foot {
  position: absolute;
  inset: auto 0.75rem 0.75rem;
  display: grid;
  grid-template: "word word" auto "toolbar zoom" auto / minmax(0, 1fr) auto;
  gap: 0.4rem;
  align-items: end;
  pointer-events: none;
}

.foot .zoomable-buttons { position: static; grid-area: zoom; pointer-events: auto }

@container (width < 730px) {
  .foot { inset: auto 0.4rem 0.4rem }
}

@container (width < 356px) {
  .foot .zoomable-buttons { flex-direction: column }
}

.toasts { --toasts-inset: 4.25rem auto auto 0.75rem }

/* Keeps its size on the screen when the sky is zoomed far out. */
.legible { scale: var(--legible) }

@media (prefers-reduced-motion: reduce) {
  * { animation: none !important }
}
