.caption { display: flex; flex-wrap: wrap; gap: 4px 16px; align-items: center; justify-content: space-between; padding: 8px 10px 8px 16px; border-bottom: 1px solid var(--border) }
.caption p { display: flex; flex-wrap: wrap; gap: 0 12px; align-items: baseline; overflow-wrap: anywhere }
.caption strong { font: 1.2rem var(--font-heading) }
.facts { color: var(--muted-foreground) }
