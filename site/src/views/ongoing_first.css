p.none-ongoing { margin-block: 12px; font-weight: 600; }
.by-status:not(.by-status + *) { margin-top: 10px; }
h3 { border-top: 1px solid var(--border); font-size: 13px; font-weight: 650; }
h3 > * { display: flex; align-items: center; justify-content: start; gap: 8px; width: 100%; min-height: 40px; padding: 0; font: inherit; }
.fold:hover { color: var(--primary-text); }
.section-ongoing :global(ol) { max-height: none; }
.by-status + .by-status :global(ol) { max-height: 560px; }

@media (max-width: 1120px) {
  .by-status :global(ol) { margin-top: 0; }
}

/* A phone has room for one card, so what's still going on is stacked, and none is out of sight. */
@media (max-width: 760px) {
  .section-ongoing :global(ol) { flex-direction: column; }
  .section-ongoing :global(.problem) { flex: none; }
}
