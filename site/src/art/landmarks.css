.shadow, .shade { fill: #1d2440; opacity: 0.2 }
.wall { fill: light-dark(#fff4dc, #c5bfc9) }
.roof { fill: light-dark(#cf6242, #8f4a44) }
.red { fill: light-dark(#d1483c, #9c3c44) }
.slate { fill: light-dark(#4f5f82, #39436a) }
.stone { fill: light-dark(#b3b0b8, #85849c) }
.wood { fill: light-dark(#74492b, #4a3128) }
.leaves { fill: light-dark(#3f8f4e, #245a48) }
.sunlit { fill: light-dark(#62ad58, #33704f) }
.needles { fill: light-dark(#2c7554, #1c4d47) }
.lamp { fill: #ffd158 }
.glow { fill: #ffe9a3; opacity: 0.4 }
.window { fill: light-dark(#56718f, #ffd158) }
.water { fill: light-dark(#5bb4dd, #3a6fa8); stroke: light-dark(#e6dcae, #7c8380); stroke-width: 14 }
.sail { fill: light-dark(#fffaf0, #d5d0da); stroke: #74492b; stroke-width: 8; stroke-linejoin: round }
.apples { stroke: #ee5340; stroke-width: 17; stroke-linecap: round }
.reeds { stroke: #3f7a3e; stroke-width: 9; stroke-linecap: round }
.eaves { fill: none; stroke: #4f4652; stroke-width: 16; stroke-linejoin: round; stroke-linecap: round }
.trim { fill: none; stroke: #fff4dc; stroke-width: 8; stroke-linejoin: round }

/* The mill only starts up again once its village is moored. */
:global(.is-won) .sails { animation: turn 9s linear infinite }

@keyframes turn {
  to { rotate: 360deg }
}
