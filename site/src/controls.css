input { accent-color: var(--gold) }

/* These margins line the slider up with the picture's days. */
.timeline { display: grid; grid-template-columns: 38px 1fr; align-items: center; padding: 2px 10px 6px 2px }
.timeline button { justify-self: center; border: 1px solid; border-radius: 50%; color: var(--gold) }
.timeline button :global(svg) { fill: currentColor }
.timeline input { width: 100%; margin: 0 }

.peeler { display: flex; flex-wrap: wrap; gap: 10px 24px; justify-content: space-between; padding: 12px 16px; border-top: 1px solid var(--border) }
.peeler input { width: 150px }
.raised { color: var(--muted-foreground); font-variant-numeric: tabular-nums }
.whole { min-width: 11.5rem }

@media (width <= 760px) {
  .peeler .row { width: 100% }
  .peeler button, .peeler input { flex-grow: 1 }
  .raised { min-width: 7.5rem }
}
