path { fill: none }

.bridge, .loose-end {
  --plank: light-dark(#e9bd7c, #b58f62);
  --rope: light-dark(#5d3a22, #3a2618);
}

.is-drooping { --plank: #b3a79a; --rope: #6d625c }
.is-straining { --plank: #f3c9a0; --rope: var(--strain) }
.is-blocked { --plank: #f08f84; --rope: var(--trouble) }
.loose-end { --plank: light-dark(#b9a48c, #7b6d66); --rope: light-dark(#77645a, #4a3f45) }

/* A path's length is set to its number of planks, so each dash is one plank. */
.plank-edges { stroke: var(--rope); stroke-width: 74; stroke-dasharray: 0.9 0.1 }
.planks { stroke: var(--plank); stroke-width: 70; stroke-dasharray: 0 0.09 0.72 0.19 }
.ropes { stroke: var(--rope); stroke-width: 12; stroke-linecap: round }

.is-straining .plank-edges { stroke-width: 60; stroke-dasharray: 0.6 0.4 }
.is-straining .planks { stroke-width: 56; stroke-dasharray: 0 0.08 0.44 0.48 }
.is-straining { animation: tremble 90ms linear infinite alternate }

@keyframes tremble {
  from { translate: -3px -4px }
  to { translate: 3px 4px }
}

.thread {
  stroke: light-dark(oklch(52% 0.17 var(--hue)), oklch(78% 0.14 var(--hue)));
  stroke-width: calc(2.5 * var(--pixel));
  stroke-dasharray: 0 calc(7 * var(--pixel));
  stroke-linecap: round;
  opacity: 0.75;
}

.jetty { stroke: light-dark(#8a5a36, #5d4030); stroke-width: 86 }
.post circle { fill: oklch(52% 0.16 var(--hue)); stroke: #fff8e8; stroke-width: 10 }

text {
  fill: white;
  font-size: 56px;
  font-weight: 700;
  text-anchor: middle;
  dominant-baseline: central;
}

.leader { stroke: #fff8e8; stroke-width: calc(1.5 * var(--pixel)); stroke-linecap: round; pointer-events: none }
.pill text { font-size: 52px }
.pill rect { fill: var(--pill); stroke: #fff8e8; stroke-width: 8 }
.tag-drooping { --pill: var(--droop) }
.tag-straining { --pill: var(--strain) }
.tag-blocked { --pill: var(--trouble) }
.sway-tag { --pill: #8a5c00 }

/* In a moored village the letters have done their job, and the posts are lit as lanterns. */
:global(.is-won) .post circle { r: 22px; fill: #ffd158; stroke: #ffe9a366; stroke-width: 30 }
:global(.is-won) .post text { opacity: 0 }
