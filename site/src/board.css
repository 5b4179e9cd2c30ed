.board { display: flex; flex-direction: column; gap: 12px; padding: 18px; overflow-y: auto; overflow-wrap: anywhere; outline: none }

/* Beside the picture, the board takes its height from that and scrolls. */
@media (width > 1000px) {
  .board { contain: size }
}

.standings { display: grid; gap: 12px; margin: 0; padding: 0; list-style: none }
li { display: grid; grid-template-columns: minmax(0, 1fr) auto auto; gap: 3px 8px; align-items: center }
li button { grid-area: 1 / 3 / 3 }
.name { overflow: hidden; text-overflow: ellipsis; white-space: nowrap }
.figures { display: flex; gap: 8px; align-items: baseline; font-variant-numeric: tabular-nums }
.days { font-weight: 600 }
.bar { grid-column: 1 / 3; height: 5px; min-width: 3px; border-radius: 3px; background: var(--ink); transition: width 0.3s }

.bench { display: flex; flex-wrap: wrap; gap: 6px }
.bench button { max-width: 100% }
.hint { margin-top: auto; color: var(--muted-foreground); font-size: 0.85rem }
