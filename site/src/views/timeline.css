.timeline { display: grid; grid-template-columns: var(--tracks); }
.caption { display: grid; align-content: start; justify-items: start; }
.caption button { font-size: 12px; }

.days { display: flex; align-items: end; height: 32px; border-radius: 4px; background: var(--muted); }
.days i { flex: 1; background: var(--primary-text); opacity: 0.7; }
.days i.outside { background: var(--input); opacity: 0.4; }

.window {
  position: absolute;
  inset-block: -1px;
  border: 1px solid var(--primary-text);
  border-radius: 4px;
  background: color-mix(in oklab, var(--primary-text) 7%, transparent);
}
.window.movable { cursor: grab; }

/* The thumbs point at the dates with their inner edges. */
.slider { height: 20px; margin-inline: -16px; }

@media (max-width: 760px) {
  .caption { display: flex; grid-column: 1 / -1; align-items: baseline; justify-content: space-between; margin-bottom: 6px; }
  .track { grid-column: 1 / -1; margin-inline: 8px; }
}
