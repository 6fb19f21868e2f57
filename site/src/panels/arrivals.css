.arrivals :global(:is(th, td)) { padding-inline: 6px }
.link { color: var(--ink); text-align: start; white-space: normal }
span { color: var(--team) }
