.standing { justify-self: start; padding: 1px 7px; border-radius: 5px; background: var(--secondary); font-size: 12px; font-weight: 600; }
.standing.ongoing { background: color-mix(in srgb, var(--cause) 14%, var(--card)); color: var(--cause-text); }
