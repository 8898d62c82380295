.test-table { --background: var(--card); display: grid; grid-template-columns: minmax(0, 1fr); gap: 8px; }
.test-table h2 { font-size: 16px; }
