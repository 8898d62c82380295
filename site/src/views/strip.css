.strip { --cell-height: 14px; display: grid; grid-template-columns: var(--tracks); align-items: center; padding-block: 1px; }
.strip.chosen { --cell-height: 26px; }
.strip:hover { background: var(--secondary); }

.name { justify-content: start; min-height: 0; padding: 0 0 0 11px; font: 11.5px / var(--cell-height) var(--mono); text-align: start; }
.name:hover { color: var(--primary-text); text-decoration: underline; }
.chosen .name { color: var(--primary-text); font-weight: 700; }
.lost { font-size: 11px; line-height: 1; font-variant-numeric: tabular-nums; text-align: end; white-space: nowrap; }

svg { display: block; width: 100%; height: 100%; }
path { fill: var(--cause); }
.strength-1 { fill-opacity: 0.45; }
.strength-2 { fill-opacity: 0.72; }

@media (max-width: 760px) {
  .name { grid-column: 1 / -1; padding-left: 0; line-height: 24px; }
}
