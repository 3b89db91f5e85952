.halo {
  fill: #ffe27a;
  stroke: #ffe27a;
  stroke-width: 230;
  stroke-linejoin: round;
  opacity: 0.8;
  filter: blur(45px);
}

.arc path {
  fill: none;
  stroke: light-dark(#8a5c00, #ffe27a);
  stroke-width: 18;
  stroke-dasharray: 34 36;
  stroke-linecap: round;
  stroke-linejoin: round;
}

.arc .arrow { stroke-dasharray: none }
