.legend { --gap: .25rem 1.25rem; color: var(--muted-foreground) }
.pairs :global(:is(td, th):not(:first-child)) { padding: 3px; text-align: center }
.pairs :global(:is(td, th):first-child) { width: 13rem; max-width: 40vw; overflow: hidden; text-overflow: ellipsis }
.row-number { display: inline-block; min-width: 1.5rem; color: var(--muted-foreground) }
.square { display: flex; align-items: center; justify-content: center; gap: .15rem; min-width: 3.5rem; height: 2.4rem; border-radius: var(--radius); background: var(--muted) }
.possible { color: var(--success); background: light-dark(#d3f3e0, #163a29) }
.itself { background: none }

/* The names run up the page, so that the columns stay as narrow as their squares. */
.pairs :global(th) { vertical-align: bottom }
.pairs :global(th:not(:first-child)) { height: auto; padding-block: .5rem }
.column-name { display: inline-block; width: max-content; height: max-content; max-height: 9.5rem; writing-mode: vertical-rl; rotate: 180deg; white-space: normal; overflow-wrap: anywhere; text-align: start; line-height: 1.2 }
