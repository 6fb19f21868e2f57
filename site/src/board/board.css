.board { position: relative; flex: 1; min-height: 0; background: var(--ground) }

#map {
  position: absolute;
  inset: 0;
  width: 100%;
  height: 100%;
  touch-action: none;
  user-select: none;
  text-anchor: middle;
}

#map:focus-visible { outline-offset: -2px }
#map :global(text) { dominant-baseline: central }

.grid-lines { fill: none; stroke: #1a2534 }

/* The teams' colors fade while a route is traced over them. */
.tracing :global(.paint) { opacity: 0.16 }

.drawing #map { cursor: crosshair }
.new-link { stroke: var(--ink); stroke-width: 4; stroke-dasharray: 2 9; stroke-linecap: round; pointer-events: none }

.blank { position: absolute; inset: 0; display: grid; place-content: center; padding: 24px; text-align: center; pointer-events: none }
.blank p { max-width: 28em; margin: 6px 0 0; color: var(--quiet) }
