.finding[aria-pressed="true"] { background: #ffffff1c; box-shadow: inset 0 0 0 1px var(--quiet) }

.details { display: grid; gap: 6px; margin: 6px 8px; padding: 0; list-style: none; font-size: 13px }
.details:empty { display: none }
.route { display: flex; gap: 10px; padding-inline-start: 8px; border-inline-start: 4px solid var(--team) }
.route b { white-space: nowrap }
