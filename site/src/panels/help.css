.help { width: min(760px, 100vw - 24px); max-width: none }
.help h2 { margin: 0 }
.help p { margin: 12px 0 16px }

.terms { display: block; margin: 0 }
.terms dt { color: var(--ink); font-weight: 700 }
.terms dd { margin: 0 0 10px; color: var(--quiet) }
