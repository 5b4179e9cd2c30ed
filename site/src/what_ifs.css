.teaser { display: grid; gap: 10px; justify-items: start; padding: 14px; border: 1px solid #f6c77744; border-radius: 10px; background: #f6c77710 }
.teaser p, .verdict { font: 1.1rem / 1.35 var(--font-heading) }
.verdict strong { color: var(--gold); font-weight: inherit }

.cards { display: grid; grid-template-columns: repeat(auto-fill, minmax(min(270px, 100%), 1fr)); gap: 16px }

.near { display: flex; flex-direction: column; align-items: stretch; gap: 8px; padding: 18px; text-align: start; white-space: normal; transition: border-color 0.2s }
.near:hover { border-color: var(--ink) }
.who { font-weight: 600 }
.lost { color: var(--ink); font: 2rem / 1.1 var(--font-heading) }
.story { color: var(--muted-foreground) }
.invitation { margin-top: auto; color: var(--gold); font-size: 0.85rem }

/* The solid part is the reign that they had, and the hatched part is the one that they missed. */
.might-have { display: flex; height: 8px; border-radius: 2px; overflow: hidden; background: repeating-linear-gradient(120deg, var(--ink) 0 1.5px, transparent 2px 6px) }
.might-have span { background: var(--ink) }
