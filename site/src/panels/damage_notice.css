.damage { display: flex; flex-wrap: wrap; align-items: center; gap: 8px; margin: 8px 12px }
.damage span { flex-basis: 22em }
