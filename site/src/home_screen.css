.deck-cards { display: grid; grid-template-columns: repeat(auto-fill, minmax(min(15rem, 100%), 1fr)); gap: 1rem }
.deck-cards > .card { --gap: .5rem; align-content: start; padding: 1rem 1rem .5rem }
.deck-cards li { flex-wrap: nowrap }
.deck-cards h2 a { color: inherit; text-decoration: none }
.deck-cards h2 a:hover { text-decoration: underline }
.callout { padding-block: .75rem }
aside { --gap: .5rem }
aside > h2:not(:first-child) { margin-block-start: 1.25rem }
.inbox p { max-width: 100%; overflow: hidden; text-overflow: ellipsis; white-space: nowrap }
