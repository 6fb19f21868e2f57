.report {
  width: 384px;
  padding: 16px;
  overflow-y: auto;
  overflow-wrap: anywhere;
  border-inline-start: 1px solid var(--line);
}

.firsts { display: flex; flex-wrap: wrap; gap: 12px; margin-bottom: 12px }
.firsts section { flex: 1 }
.firsts strong { display: block; color: var(--contact); font-size: 40px; line-height: 1.1; white-space: nowrap }
.first-sight strong { color: var(--sight) }
.firsts .pending { color: var(--quiet) }
.firsts p { margin: 2px 0 0 }

.report :global([role="tablist"]) { flex-wrap: wrap; justify-content: space-between; gap: 0 6px }
.report :global([role="tab"]) { font-size: 13px }

.sections { display: flex; flex-direction: column; gap: 12px; margin-top: 12px; padding: 0 }

.diamond {
  display: grid;
  flex: none;
  place-items: center;
  width: 26px;
  height: 26px;
  clip-path: polygon(50% 0, 100% 50%, 50% 100%, 0 50%);
  background: var(--ink);
  color: var(--ground);
  font-size: 12px;
  font-weight: 800;
}

.diamond.first { background: var(--contact) }

@media (width < 860px) {
  .report { width: auto; border-inline-start: 0; border-top: 1px solid var(--line) }
}
