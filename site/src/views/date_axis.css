.date-axis { position: relative; height: 18px; overflow: hidden; color: var(--muted-foreground); font-size: 11px; }
span { position: absolute; padding: 1px 4px 0; border-left: 1px solid var(--input); line-height: 15px; white-space: nowrap; }

@media (max-width: 760px) {
  span:nth-child(even) { display: none; }
}
