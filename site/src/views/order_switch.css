.order { margin-bottom: 8px; }
.order button { padding-inline: 8px; font-size: 12px; }
