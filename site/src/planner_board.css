.board { display: grid; gap: .75rem }
@media (min-width: 40rem) { .board { grid-template-columns: 15.5rem minmax(0, 1fr) } }
.decks { display: grid; grid-template-columns: repeat(auto-fill, minmax(16rem, 1fr)); gap: .75rem }
.column { display: flex; flex-direction: column; gap: .5rem; min-width: 0; padding: .75rem; border: 1px solid transparent; border-radius: calc(var(--radius) * 1.5); background: color-mix(in oklab, var(--muted) 70%, var(--background)) }
.pool { border: 1px dashed var(--input); background: none }
.broken { border-color: var(--destructive); background: color-mix(in oklab, var(--destructive) 6%, var(--background)) }
.heading { flex-wrap: nowrap; align-items: start }
h2 { margin: 0 }

/* A list fills its column, so that a card can be dropped anywhere in it. */
.column > :global(ul:last-child) { flex: 1; min-height: 4rem; align-content: start }
.column :global(li:has(.moved)) { border-color: var(--primary); box-shadow: 0 0 0 1px var(--primary) }
.payload { flex: 1; display: grid; gap: .4rem; min-width: 0; padding-block: .35rem .5rem }
