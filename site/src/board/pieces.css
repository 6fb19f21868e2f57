.way path { fill: none }
.way .floor { stroke: #2c3b50; stroke-width: 13; stroke-linecap: round }
.way-drop .floor, .way-ladder .floor { stroke-width: 4 }
.way-drop, .way-ladder { --paint-width: 4 }
.way .markings { stroke: #b4c3d8; stroke-width: 2.2; stroke-linecap: round; stroke-linejoin: round }
.way text { fill: #b4c3d8; font-size: 16px; stroke: var(--ground); stroke-width: 4; paint-order: stroke }
.way.closed .floor { stroke-dasharray: 5 7 }
.way.closed .markings { opacity: 0.25 }

.sightline { --ray: var(--quiet) }
.sightline path { fill: none; stroke-linecap: round; stroke-linejoin: round }
.ray { stroke: var(--ray); stroke-width: 2; stroke-dasharray: 2 7 }
.eye path { fill: var(--ground); stroke: var(--ray); stroke-width: 2 }
.eye circle { fill: var(--ray) }
.sightline.lit { --ray: var(--sight) }
.sightline.lit .ray { stroke-dasharray: none }
.sightline.traced .ray { stroke-width: 5 }
.sightline.blocked .ray { opacity: 0.45 }

.walls {
  fill: color-mix(in oklab, var(--team, var(--raised)) 16%, var(--panel));
  stroke: var(--team, #4a5d78);
  stroke-width: 2;
  transition: fill 0.25s, stroke 0.25s;
}

.name { fill: var(--ink); font-size: 16.5px; font-weight: 600 }
.arrival { fill: var(--team); font-size: 16px; font-weight: 600 }
.arrival.long { font-size: 12.5px }

.tag rect { fill: var(--team) }
.tag text { fill: var(--ground); font-size: 13.5px; font-weight: 700 }

.objective-pin circle { fill: var(--objective); stroke: var(--ground); stroke-width: 3 }
.objective-pin text { fill: var(--ground); font-size: 16px; font-weight: 800 }

.chokepoint { --team: var(--chokepoint) }
.cordon { fill: none; stroke: var(--chokepoint); stroke-width: 2.5; stroke-dasharray: 7 5 }

.room, .way, .sightline { cursor: pointer; outline: none }

/* A halo shows what's pointed at or selected, and makes a thin corridor easy to hit. */
.halo { fill: none; stroke: white; stroke-width: 2.5; stroke-opacity: 0 }
.way .halo, .sightline .halo { stroke-width: 30; stroke-linecap: round }
:is(:hover, :focus-visible) > .halo { stroke-opacity: 0.45 }
:is(.way, .sightline):is(:hover, :focus-visible) > .halo { stroke-opacity: 0.12 }
.room.selected > .halo { stroke-opacity: 1 }
:is(.way, .sightline).selected > .halo { stroke-opacity: 0.3 }

/* A sightline's halo is faint and in its own color, or it would pass for a corridor. */
.sightline .halo { stroke: var(--sight); opacity: 0.5 }
