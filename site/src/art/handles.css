.ring { cursor: alias; pointer-events: auto }
:global(.is-over-grass) .ring { cursor: grab }
.grip, .track, .band { fill: none }
.grip { stroke: transparent; stroke-width: calc(20 * var(--pixel)) }

.track {
  stroke: #fffaf0;
  stroke-width: calc(2.5 * var(--pixel));
  opacity: 0.8;
}

.ring:hover .track { stroke-width: calc(5 * var(--pixel)) }

.knob { scale: var(--zoom-out) }
.knob circle { fill: #fffaf0; stroke: #2c3a3440; stroke-width: 1.5 }
.knob path { fill: none; stroke: #2c3a34; stroke-width: 2; stroke-linecap: round; stroke-linejoin: round }

.band { stroke: oklch(68% 0.19 var(--hue)); opacity: 0.26 }

.lasso { fill: none; stroke: #232a48; stroke-width: calc(4.5 * var(--pixel)); stroke-linejoin: round }

.dashes {
  stroke: #fffaf0;
  stroke-width: calc(2.5 * var(--pixel));
  stroke-dasharray: calc(6 * var(--pixel)) calc(4 * var(--pixel));
}

.pin-shadow { fill: #1d2440; opacity: 0.35 }
.pin-body { animation: stick 180ms ease-in }
.pin-body path { stroke: #3d4256; stroke-width: 18; stroke-linecap: round }
.pin-body circle { fill: #f2a81d; stroke: #7d4a06; stroke-width: 9 }
.pin-body .glint { fill: #fff6d8; stroke: none }

@keyframes stick {
  from { translate: 50px -160px; opacity: 0 }
}
