.summary { display: grid; grid-template-columns: repeat(4, minmax(0, 1fr)); gap: var(--page-gap); }

.tile {
  position: relative;
  display: grid;
  align-content: start;
  justify-content: stretch;
  gap: 1px;
  padding: 10px 16px 13px;
  overflow: hidden;
  border: 1px solid var(--border);
  border-radius: 12px;
  background: var(--card);
  text-align: start;
}
button.tile:hover { border-color: var(--cause); }
.tile[aria-pressed="true"] { border-color: var(--cause); background: color-mix(in oklab, var(--cause) 12%, var(--card)); }
.left-out { border-style: dashed; background: none; color: var(--muted-foreground); }
.left-out .level { opacity: 0.3; }
.total { --muted-foreground: #b4c6cc; border-color: transparent; background: light-dark(#14262e, #1c3640); color: #fff; }

.name { display: flex; align-items: center; gap: 6px; font-weight: 600; }
.figure { display: flex; flex-wrap: wrap; align-items: baseline; gap: 0 8px; }
.figure strong { font-size: 1.6rem; line-height: 1.2; letter-spacing: -0.02em; }
.figure span, small { color: var(--muted-foreground); }
.level { position: absolute; inset: auto auto 0 0; height: 4px; background: var(--cause); transition: width 0.25s; }

@media (max-width: 760px) {
  .summary { grid-template-columns: repeat(2, minmax(0, 1fr)); }
  .tile { padding-inline: 12px; }
  .figure strong { font-size: 1.2rem; }
}
