header { display: flex; flex-wrap: wrap; align-items: baseline; justify-content: space-between; margin-bottom: 8px; }
header h2 { font-size: 16px; }
.as-of { color: var(--muted-foreground); font-size: 13px; font-weight: 500; white-space: nowrap; }
header button { font-size: 12px; }
.example { margin-top: 16px; }
.more { width: 100%; }
.order { margin-bottom: 8px; }
.order button { padding-inline: 8px; font-size: 12px; }

section .none-ongoing { margin-block: 12px; font-weight: 600; }
.by-status:not(.by-status + *) { margin-top: 10px; }
h3 { border-top: 1px solid var(--border); font-size: 13px; font-weight: 650; }
h3 > * { display: flex; align-items: center; justify-content: start; gap: 8px; width: 100%; min-height: 40px; padding: 0; font: inherit; }
.fold:hover { color: var(--primary-text); }
.section-ongoing :global(ol) { max-height: none; }
.by-status + .by-status :global(ol) { max-height: 560px; }

/* Without room for a second column, the problems go above the chart. */
@media (max-width: 1120px) {
  section { order: -1; }
  .by-status :global(ol) { margin-top: 0; }
  .example { display: none; }
}

/* A phone has room for one card, so what's still going on is stacked, and none is out of sight. */
@media (max-width: 760px) {
  .section-ongoing :global(ol) { flex-direction: column; }
  .section-ongoing :global(.problem) { flex: none; }
}
