.toolbar { display: flex; gap: 2px; padding: 6px 10px; border-bottom: 1px solid var(--line) }
.divider { margin: 6px; border-inline-start: 1px solid var(--line) }

.tool[aria-pressed="true"] { background: var(--line); color: var(--ink) }
.tool-attackers :global(svg) { color: var(--attackers) }
.tool-defenders :global(svg) { color: var(--defenders) }
.tool-objective :global(svg) { color: var(--objective) }
.tool-sightline :global(svg) { color: var(--sight) }

@media (width < 1340px) {
  .tool { flex: auto; padding-inline: 2px }
}

@media (width < 1240px) {
  .toolbar { gap: 0; padding: 4px }
  .divider { display: none }
  .tool { flex-direction: column; gap: 2px; min-width: 0; height: auto; padding: 5px 0; font-size: min(10.5px, 2.8vw) }
  .tool :global(svg) { width: 18px; height: 18px }
}
