.cells { position: relative; contain: size layout; height: var(--cell-height); }

/* The cursor is always there, and would draw the taps around it, so a pointer can't hit it. A mouse hits the target inside. */
.cursor { position: absolute; top: 0; height: 100%; min-width: 0; min-height: 0; padding: 0; border: 0; border-radius: 1px; background: none; pointer-events: none; }
.mouse-target { position: absolute; inset: 0; pointer-events: auto; }
.cursor.idle { cursor: default; }
.cells:hover .cursor { outline: 1.5px solid var(--foreground); }

/* A tooltip covers other cells of the grid, which the pointer still has to reach. */
:global(.floating-panel:has(> [role="tooltip"])) { pointer-events: none; }
