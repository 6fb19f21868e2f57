.trail, .gate { fill: none; stroke-linecap: round; pointer-events: none }
.band { stroke: var(--team); stroke-width: 13 }
.footsteps { stroke: var(--ground); stroke-width: 5; stroke-dasharray: 0 16 }
.gate { stroke: var(--ink); stroke-width: 6; filter: drop-shadow(0 0 2px black) }

@media (prefers-reduced-motion: no-preference) {
  .footsteps { animation: walk 0.5s linear 20 }
}

@keyframes walk { to { stroke-dashoffset: -16 } }
