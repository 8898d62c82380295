.section header { display: flex; align-items: baseline; gap: 12px; margin: 8px 0 3px; }
.section h3 { color: var(--muted-foreground); font-size: 11px; font-weight: 650; letter-spacing: 0.06em; text-transform: uppercase; }
.section header button { font-size: 12px; }

.group { position: relative; }
.group::before, .legend .bracket::before { width: 5px; border: 2px solid var(--primary-text); border-right: 0; border-radius: 3px 0 0 3px; }
.group::before { content: ""; position: absolute; inset: 6px auto 6px 0; }

.strip { --cell-height: 14px; display: grid; grid-template-columns: var(--tracks); align-items: center; padding-block: 1px; }
.strip.chosen { --cell-height: 26px; }
.strip:hover { background: var(--secondary); }

.name { min-height: 0; padding: 0 0 0 11px; font: 11.5px / var(--cell-height) var(--mono); text-align: start; justify-content: start; }
.name:hover { color: var(--primary-text); text-decoration: underline; }
.chosen .name { color: var(--primary-text); font-weight: 700; }
.lost { font-size: 11px; line-height: 1; font-variant-numeric: tabular-nums; text-align: end; white-space: nowrap; }

.cells { position: relative; height: var(--cell-height); }
.cells svg { display: block; width: 100%; height: 100%; fill: var(--passed); }
.cell { position: absolute; top: 0; display: flex; flex-direction: column; align-items: center; gap: 0; height: 100%; min-height: 0; padding: 0; border-radius: 0; }
.cell i { flex: 1; width: var(--mark-width); background: var(--cause); }

.legend { margin-top: 12px; }
.pass { --cause: var(--passed); }
.other { --cause: var(--hidden-failure); }

@media (max-width: 760px) {
  .name { grid-column: 1 / -1; padding-left: 0; line-height: 24px; }
  .group::before { left: -9px; }
}
