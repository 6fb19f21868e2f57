.top-bar {
  grid-column: 1 / -1;
  display: flex;
  align-items: center;
  gap: 8px;
  padding: 8px 16px;
  border-bottom: 1px solid var(--line);
}

h1 { margin: 0 16px 0 0; font-size: 17px; white-space: nowrap }
.map-name { flex: 0 1 200px; width: 200px; min-width: 60px }
