.help { width: min(700px, 100vw - 16px); max-width: none; }
dl { display: grid; grid-template-columns: 140px 1fr; align-items: start; gap: 12px 16px; }
dt { display: flex; align-items: center; gap: 6px; margin: 0; color: var(--foreground); font-weight: 650; }
dd { margin: 0; }
ul { margin: 4px 0 0; padding-inline-start: 18px; }

@media (max-width: 760px) {
  dl { grid-template-columns: 1fr; gap: 2px; }
  dd { grid-column: 1; margin-bottom: 10px; }
}
