.evidence { width: min(500px, 100vw); max-width: none; }

.exhibit { padding-block: 14px; margin: 0; border-top: 1px solid var(--border); }
.exhibit h3 { font-size: 14px; font-weight: 650; }
.exhibit code { font: 11px var(--mono); }
.byline { font-size: 12px; }
ol { margin: 8px 0; padding: 0; list-style: none; }

.run { display: grid; grid-template-columns: 16px 1fr auto; align-items: center; gap: 0 8px; margin: 0; }
.run.passed { color: var(--success); font-weight: 600; }
.run small { font-size: 12px; font-weight: 400; }
.tests { display: flex; flex-wrap: wrap; grid-column: 1 / -1; gap: 4px; margin-left: 7px; padding: 3px 0 7px 15px; border-left: 2px solid var(--border); }
.run:last-child .tests { padding-bottom: 0; border-color: transparent; }

.test {
  display: inline-flex;
  align-items: center;
  gap: 4px;
  padding: 1px 6px;
  border: 1px solid var(--border);
  border-radius: 5px;
  color: var(--muted-foreground);
  font-size: 12px;
}
.test.asked { border-color: var(--cause); background: color-mix(in oklab, var(--cause) 14%, transparent); color: var(--foreground); }

.verdict { display: flex; align-items: center; gap: 8px; font-size: 13px; }
.verdict strong { color: var(--cause-text); }
