@import "stet/look";

@palette { color: #16708a; gray: cool }

:root {
  --font-size: 14px;
  --page-gap: 12px;
  --mono: ui-monospace, "SF Mono", Menlo, Consolas, "DejaVu Sans Mono", monospace;
}

/* A row that gets the focus shouldn't be hidden under the chart. */
html { scroll-padding-top: 180px; }
body { min-height: 100dvh; background: light-dark(#f3f5f7, #0d1114); }

/* Whatever is drawn in a cause's color takes it from one of these classes. */
.cause-unreliable { --cause: light-dark(#eda112, #f5b53d); --cause-text: light-dark(#8f5a00, #f5b53d); }
.cause-breakage { --cause: light-dark(#d92b45, #f9566b); --cause-text: light-dark(#bd1d36, #ff8494); }
.cause-bad_machine { --cause: light-dark(#5b54e0, #8f8bff); --cause-text: light-dark(#4c45cc, #a9a6ff); }
.other-cause { --cause: light-dark(#9aa5ad, #66727b); }
.pass { --cause: light-dark(#cfe9dc, #1f3d35); }
.cause-icon { display: inline-flex; color: var(--cause-text); }

.board {
  display: grid;
  grid-template-columns: minmax(0, 1fr);
  gap: var(--page-gap);
  max-width: 1640px;
  margin-inline: auto;
  padding: 14px clamp(10px, 2vw, 24px) 40px;
}

.masthead { display: flex; flex-wrap: wrap; align-items: center; justify-content: space-between; gap: 8px; }
.masthead hgroup { display: grid; gap: 0; }
.masthead h1 { font-size: 1.4rem; letter-spacing: -0.02em; }
.masthead p { text-wrap: balance; }
.masthead .row { --gap: 4px; }

.panel { min-width: 0; padding: 14px 16px; border: 1px solid var(--border); border-radius: 12px; background: var(--card); }
.board p, .board h2, .board h3 { margin: 0; }
.panel h2 { font-size: 14px; font-weight: 650; }

.legend { display: flex; flex-wrap: wrap; gap: 2px 14px; margin: 0; padding: 0; color: var(--muted-foreground); font-size: 12px; list-style: none; }
.legend li { display: flex; align-items: center; gap: 6px; margin: 0; }
.legend li::before { content: ""; width: 10px; height: 10px; border-radius: 2px; background: var(--cause); }

.workbench { display: grid; grid-template-columns: minmax(0, 1fr) 384px; gap: var(--page-gap); }

@media (max-width: 1120px) {
  .workbench { grid-template-columns: minmax(0, 1fr); }
}

.dialog-heading { display: flex; flex-wrap: nowrap; align-items: start; justify-content: space-between; gap: 12px; margin-bottom: 12px; }
.dialog-heading button { flex: none; }
