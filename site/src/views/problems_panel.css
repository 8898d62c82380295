header { display: flex; flex-wrap: wrap; align-items: baseline; justify-content: space-between; margin-bottom: 8px; }
header h2 { font-size: 16px; }
.as-of { color: var(--muted-foreground); font-size: 13px; font-weight: 500; white-space: nowrap; }
header button { font-size: 12px; }
.example { margin-top: 16px; }

/* Without room for a second column, the problems go above the chart. */
@media (max-width: 1120px) {
  section { order: -1; }
  .example { display: none; }
}
