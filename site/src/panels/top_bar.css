.top-bar {
  grid-column: 1 / -1;
  display: flex;
  align-items: center;
  gap: 8px;
  padding: 8px 16px;
  border-bottom: 1px solid var(--line);
}

h1 { margin: 0 16px 0 0; font-size: 17px; white-space: nowrap }
.map-name { flex: 0 1 200px; width: 200px; min-width: 60px }

@media (width < 1000px) {
  .words { display: none }
}

@media (width < 720px) {
  .top-bar { flex-wrap: wrap; gap: 4px; padding-inline: 10px }
  h1 { width: calc(100% - 48px) }
  .map-name { flex: 1; width: 0 }
  .grows { display: none }
  .ghost { width: 34px; min-width: 0; padding: 0 }
}
