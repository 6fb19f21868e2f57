.trail, .gate { fill: none; stroke-linecap: round; pointer-events: none }
.band { stroke: var(--team); stroke-width: 13 }
.footsteps { stroke: var(--ground); stroke-width: 5; stroke-dasharray: 0 16 }
.leg .band { stroke-width: 8 }
.leg .footsteps { stroke-width: 4 }
.gate { stroke: var(--ink); stroke-width: 6; filter: drop-shadow(0 0 2px black) }

.exposure { pointer-events: none }
.exposure .ring { fill: none; stroke: var(--sight); stroke-width: 4 }
.exposure text { fill: var(--sight); font-size: 16px; font-weight: 700; stroke: var(--ground); stroke-width: 4; paint-order: stroke }

@media (prefers-reduced-motion: no-preference) {
  .footsteps { animation: walk 0.5s linear 20 }
}

@keyframes walk { to { stroke-dashoffset: -16 } }
