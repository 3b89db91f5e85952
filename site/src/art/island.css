.crag polygon {
  --lit: light-dark(#c7a99a, #746a8c);
  --shaded: light-dark(#574b70, #24203c);
  --face: color-mix(in oklab, var(--lit) var(--light), var(--shaded));
  fill: var(--face);
  stroke: var(--face);
  stroke-width: 4;
  stroke-linejoin: round;
}

.crag .soil {
  --lit: light-dark(#b07c4c, #6b5250);
  --shaded: light-dark(#5f3f35, #2e222e);
}

.shore {
  fill: color-mix(in oklab, var(--grass) 82%, #1d4a34);
  stroke: color-mix(in oklab, var(--grass) 55%, #1d4a34);
  stroke-width: 8;
  stroke-linejoin: round;
}

.meadow {
  fill: var(--grass);
  stroke: var(--grass);
  stroke-width: 24;
  stroke-linejoin: round;
}

:global(.island:focus-visible :not(.is-selected)) > .shore { stroke: #fffaf0; stroke-width: 14; stroke-dasharray: 40 30 }
:global(.is-selected) .shore { stroke: #fffaf0; stroke-width: 18 }
:global(.is-overlapping) .shore { fill: #e8736a; stroke: var(--trouble); stroke-width: 22 }

.lanes {
  fill: none;
  stroke: light-dark(#f3e6b8, #8d8a7c);
  stroke-width: 40;
  stroke-linecap: round;
  opacity: 0.75;
}

.name {
  font: 700 72px var(--font-heading);
  fill: #fffaf0;
  stroke: #2c3a34;
  stroke-width: 16;
  stroke-linejoin: round;
  paint-order: stroke;
  text-anchor: middle;
  dominant-baseline: central;
}
