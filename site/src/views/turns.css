.turns { display: flex; flex-wrap: wrap; gap: 8px }
.turn { display: flex; align-items: center; gap: 8px; width: auto; padding: 8px 12px }
