ul { list-style: none; margin: 0; padding: 0 }
li { margin: 0 }
.possible { display: grid; grid-template-columns: repeat(auto-fill, minmax(10rem, 1fr)); gap: .6rem; margin-block-end: 1rem }
.possible > li { padding: .6rem .8rem; border-radius: var(--radius); background: color-mix(in oklab, var(--success) 11%, var(--card)) }
.ruled-out > li { display: grid; gap: .4rem 1rem; align-items: start; padding-block: .7rem; border-block-start: 1px solid var(--border) }
@media (min-width: 40rem) { .ruled-out > li { grid-template-columns: 12rem 1fr } }
.deck-choice { --gap: .7rem; padding: 1rem }
.deck-choice a { font-weight: 600 }
