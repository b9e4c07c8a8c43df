.boxes { --gap: .5rem 1.25rem }
.terms { display: grid; gap: .3rem }
.term { display: flex; gap: .4rem; font-size: .85rem }
.term :global(svg) { margin-block-start: .15em }
.list-field { --gap: .35rem }
