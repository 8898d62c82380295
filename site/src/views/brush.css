.brush { position: relative; cursor: crosshair; touch-action: pan-y; user-select: none; }
.mark {
  position: absolute;
  inset-block: 0;
  border-inline: 1px solid var(--primary-text);
  background: color-mix(in oklab, var(--primary-text) 18%, transparent);
  pointer-events: none;
}
