/* The strip keeps its height whatever is selected, so that the board doesn't jump under a click. */
.inspector {
  display: flex;
  flex: none;
  align-items: end;
  gap: 10px;
  height: 76px;
  padding: 10px 16px;
  overflow: auto hidden;
  border-top: 1px solid var(--line);
  outline: none;
}

.inspector > div:has(.hint) { align-self: center }
.inspector button { flex: none }
.hint { margin: 0 }
.note b { color: var(--team) }

.field { display: grid; flex: none; gap: 3px; color: var(--quiet); font-size: 12px; font-weight: 400; white-space: nowrap }
.field :is(input, select) { color: var(--ink); font-size: var(--font-size) }
.kind { flex: 0 1 170px; min-width: 110px }
.ends { overflow: hidden; text-overflow: ellipsis }
.sightline-name { flex: 1; max-width: max-content; padding-block: 7px; white-space: nowrap }

.stepper { display: flex; flex: none; align-items: end; gap: 3px }
.stepper .field { grid-template-columns: 68px; justify-items: center }
.stepper input { width: 68px; padding-inline: 4px; text-align: center }

.site { --team: var(--objective) }
.toggle[aria-pressed="true"] { background: var(--team, var(--ink)); color: var(--ground) }
.remove { margin-inline-start: auto }

@media (width < 860px) {
  .inspector { flex-wrap: wrap; height: auto; min-height: 76px }
}
