.answer-key { width: min(880px, 100vw - 16px); max-width: none; }
.place { display: block; font-size: 12px; white-space: normal; }
.kind { display: flex; align-items: center; gap: 6px; }
