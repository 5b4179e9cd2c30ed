.event-bar { display: flex; gap: 8px; align-items: center; justify-content: space-between; padding: 6px 10px 6px 16px; border-bottom: 1px solid var(--border) }
.event-bar label { display: flex; gap: 10px; align-items: center; min-width: 0; color: var(--muted-foreground) }
.event-bar select { width: auto; min-width: min(10rem, 30vw); color: var(--foreground); text-overflow: ellipsis }
.event-bar :global(button) { flex: none }
