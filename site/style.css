@import "stet/look";

@palette { color: #1f7a8c; gray: warm }

:root {
  --font-heading: "Iowan Old Style", "Palatino Linotype", Palatino, Georgia, "Liberation Serif", serif;
  --radius: 12px;

  /* What state a bridge is in. White text can be read on each. */
  --sound: #23804a;
  --droop: #5b63a8;
  --strain: #b85a00;
  --trouble: #c2303a;
}

main {
  display: grid;
  height: 100dvh;
  overflow: hidden;
}

.stage {
  position: relative;
  overflow: hidden;
}

.toasts { --toasts-inset: 1rem auto auto 1rem }

/* Keeps its size on the screen when the sky is zoomed far out. */
.legible { scale: var(--legible) }

@media (prefers-reduced-motion: reduce) {
  * { animation: none !important }
}
