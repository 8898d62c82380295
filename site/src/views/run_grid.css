.grid-part header { display: flex; flex-wrap: wrap; align-items: baseline; gap: 0 12px; margin: 8px 0 3px; }
.grid-part h3 { color: var(--muted-foreground); font-size: 11px; font-weight: 650; letter-spacing: 0.06em; text-transform: uppercase; }
.grid-part header button { font-size: 12px; }
.grid-part header small { margin-inline-start: auto; font-size: 12px; }

.group { position: relative; }
.group::before, .legend .bracket::before { width: 5px; border: 2px solid var(--primary-text); border-right: 0; border-radius: 3px 0 0 3px; }
.group::before { content: ""; position: absolute; inset: 6px auto 6px 0; }

.legend { margin-top: 12px; }

@media (max-width: 760px) {
  .group::before { left: -9px; }
}
