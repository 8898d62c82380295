.chart { --plot-height: 140px; display: grid; grid-template-columns: var(--tracks); padding-top: 12px; }
.chart-key { display: grid; align-content: start; justify-items: start; gap: 7px; }
.chart-key .legend { flex-direction: column; gap: 0; }
.segmented button { padding-inline: 8px; font-size: 12px; }
.saved { --cause: repeating-linear-gradient(0deg, var(--success-mark) 0 1px, var(--success-soft) 1px 3px); }
.waiting { --cause: light-dark(#8cc7d6, #357f93); }
.rerunning { --cause: light-dark(#16708a, #8fd6e8); }

.bars {
  display: flex;
  height: var(--plot-height);
  contain: size layout;
  background: linear-gradient(var(--border) 1px, transparent 0) 0 0 / 100% 50%;
  box-shadow: 0 1px var(--input);
}
.bar { display: flex; flex: 1; flex-direction: column-reverse; align-items: center; min-width: 0; }
.bar:hover { background: color-mix(in oklab, var(--foreground) 8%, transparent); }
.bar i { flex: none; width: min(84%, 100% - 1px); background: var(--cause); }

.scale {
  display: flex;
  flex-direction: column;
  justify-content: space-between;
  height: calc(var(--plot-height) + 12px);
  margin-top: -6px;
  color: var(--muted-foreground);
  font-size: 11px;
  line-height: 12px;
  text-align: end;
}

/* The chart stays in view while the rows at the bottom of the grid are clicked. */
@media (min-width: 761px) and (min-height: 640px) {
  .chart { position: sticky; top: 0; z-index: 1; background: var(--card); }
}

@media (max-width: 760px) {
  .chart-key { display: flex; flex-wrap: wrap; grid-column: 1 / -1; align-items: center; justify-content: space-between; margin-bottom: 12px; }
  .chart-key .legend { flex-direction: row; gap: 12px; }
}
