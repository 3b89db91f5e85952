#sky {
  --pixel: calc(var(--zoom-out) * 1px);
  position: absolute;
  inset: 0;
  width: 100%;
  height: 100%;
  max-width: none;
  touch-action: none;
  user-select: none;
  -webkit-user-select: none;
}

.scenery { pointer-events: none }
.part { cursor: grab }
.is-holding, .is-holding .part { cursor: grabbing }
.is-drifting { animation: bob ease-in-out infinite alternate }

@keyframes bob {
  to { translate: 0 var(--bob-depth) }
}

/* The focus is shown by the island's own shore, in art/island.css. */
.island { outline: none }

.ground { --grass: color-mix(in oklab, var(--turf), light-dark(var(--turf), #0e2440) 48%) }
.turf-mill { --turf: #d9cf6a }
.turf-beacon { --turf: #8fcf9a }
.turf-orchard { --turf: #a3d46c }
.turf-chapel { --turf: #b5d98a }
.turf-market { --turf: #c4d46e }
.turf-pond { --turf: #84cc7a }
.turf-keep { --turf: #9cc47c }
.turf-pines { --turf: #74bd82 }
.turf-barn { --turf: #dcc46e }
.turf-stones { --turf: #b4c49a }
