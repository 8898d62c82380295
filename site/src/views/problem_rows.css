ol { max-height: 1060px; margin: 0 -16px; padding: 0 16px; overflow: auto; list-style: none; }

.problem { position: relative; display: grid; gap: 2px; margin: 0; padding: 9px 0 9px 24px; }
.problem + .problem { border-top: 1px solid var(--border); }
.rank { position: absolute; top: 9px; color: var(--muted-foreground); font-weight: 650; }
.heading, .foot { display: flex; align-items: center; justify-content: space-between; gap: 0 12px; }
.heading { align-items: baseline; }
.heading strong { white-space: nowrap; }
.title { flex: 0 1 auto; min-height: 0; padding: 0; font-weight: 650; text-align: start; white-space: normal; }
.title:hover { color: var(--primary-text); text-decoration: underline; }

.facts, .foot { flex-wrap: wrap; color: var(--muted-foreground); font-size: 12px; }
.facts { display: flex; align-items: center; gap: 0 8px; }
.kind { display: inline-flex; align-items: center; gap: 4px; color: var(--cause-text); font-weight: 600; }
.members { font: 11px / 1.5 var(--mono); }
.dimmed { color: var(--muted-foreground); }
.origin { color: var(--muted-foreground); font-size: 12px; }
.show-evidence, .fix { font-size: 12px; }
.fix { display: flex; align-items: center; gap: 5px; margin: 0; color: var(--foreground); }
.fix input { margin: 0; }
.split-up { margin-inline-end: auto; }

.meter { display: flex; height: 6px; margin-block: 3px; overflow: hidden; border-radius: 3px; background: var(--secondary); }
.meter i { background: var(--cause); transition: width 0.25s; }
.meter .waiting { opacity: 0.5; }

/* Without room for a second column, the problems are in a row that scrolls. */
@media (max-width: 1120px) {
  ol { display: flex; gap: 8px; margin-block: 8px; }
  .problem { flex: 0 0 300px; align-content: space-between; padding: 9px 10px 9px 30px; border: 1px solid var(--border); border-radius: 8px; }
  .rank { left: 9px; }
  .foot { gap: 0 6px; }
}
