.filter-bar { display: flex; flex-wrap: wrap; align-items: center; gap: 4px 10px; margin-bottom: 12px; }
.choices { flex: 1 1 260px; min-width: 0; }
.count { margin-inline-end: auto; font-size: 12px; font-variant-numeric: tabular-nums; }
