.objective { padding: 10px 6px 6px; border-radius: 10px; background: var(--raised) }
.objective header { display: flex; align-items: center; justify-content: space-between; gap: 8px; padding: 0 8px 6px }
.objective h2 { margin: 0; font-size: 15px }

.head-start { color: var(--team, var(--quiet)); font-weight: 700; white-space: nowrap }

.team-row { display: grid; grid-template-columns: minmax(0, 1fr) auto; font-size: 13px }
.team-row b { min-width: 3.5em; text-align: end }
.team { flex: none; width: 4.8em }
.team-row .approaches { flex: none; justify-content: end; width: 8em; white-space: nowrap }

.objective .cover { align-items: start; gap: 6px; padding-block: 3px; color: var(--quiet); font-size: 13px; white-space: normal }
.objective .exposed { color: var(--ink) }
.cover :global(svg) { flex: none; margin-top: 2px; color: var(--team) }

.bar span { display: block; height: 8px; border-radius: 4px; background: var(--team); transition: width 0.3s }

.letter {
  display: inline-grid;
  place-items: center;
  width: 20px;
  height: 20px;
  margin-inline-end: 2px;
  border-radius: 50%;
  background: var(--objective);
  color: var(--ground);
  font-size: 12px;
  font-weight: 800;
  vertical-align: 1px;
}

.sites { word-spacing: 1px }
.chokepoints .chokepoint-name { max-width: 40%; flex: none; color: var(--chokepoint); white-space: normal }

.trip-team { color: var(--team) }
.legs { display: block }
