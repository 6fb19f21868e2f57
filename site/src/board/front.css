.paint { fill: none; stroke: var(--team); stroke-width: var(--paint-width, 7); stroke-linecap: round }

.runner { fill: var(--team); stroke: var(--ink); stroke-width: 3; pointer-events: none }

.meeting { pointer-events: none; --mark: var(--ink) }
.meeting.first { --mark: var(--contact) }
.mark path { fill: var(--mark); stroke: var(--ground); stroke-width: 3; stroke-linejoin: round }
.mark text { fill: var(--ground); font-size: 13px; font-weight: 800 }
.ripple { fill: color-mix(in srgb, var(--contact) 18%, transparent); stroke: var(--contact) }

.when {
  fill: var(--mark);
  font-size: 16px;
  font-weight: 700;
  stroke: var(--ground);
  stroke-width: 4;
  paint-order: stroke;
}

@media (prefers-reduced-motion: no-preference) {
  .mark path { animation: appear 0.3s ease-out }
  .ripple { animation: ripple 1.2s ease-in-out 6 alternate }
}

@keyframes appear { from { scale: 2 } }
@keyframes ripple { to { scale: 1.35; opacity: 0.4 } }
