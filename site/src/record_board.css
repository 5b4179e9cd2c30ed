.row-link { color: var(--gold) }
