.walker { animation: appear 0.5s }
.villager { scale: 1.15; animation: step 0.28s ease-in-out infinite alternate }
.is-child { scale: 0.85 }

.legs { stroke: #33283a; stroke-width: 11; stroke-linecap: round }
.coat, .face, .hat { stroke: #33283a; stroke-width: 5; stroke-linejoin: round }
.coat { fill: oklch(66% 0.19 var(--hue)) }
.hat { fill: #f5d67a }
.string { stroke: #fffaf0; stroke-width: 4 }
.balloon { fill: light-dark(oklch(68% 0.22 calc(var(--hue) + 150)), #ffd158) }

.skin-0 .face { fill: #f8d5b4 }
.skin-1 .face { fill: #a86e48 }
.skin-2 .face { fill: #e0aa7c }
.skin-3 .face { fill: #7a4c32 }

@keyframes appear {
  from { opacity: 0 }
}

@keyframes step {
  from { rotate: -5deg }
  to { rotate: 5deg; translate: 0 -7px }
}
