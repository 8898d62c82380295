.savings {
  display: grid;
  grid-template-columns: auto 1fr auto;
  align-items: center;
  gap: 10px;
  padding: 8px 12px;
  border-radius: 8px;
  background: var(--secondary);
  color: var(--muted-foreground);
  font-size: 13px;
}
.active { background: var(--success-soft); color: var(--success); }
.recent { display: block; margin-top: 4px; }
