.boxes { --gap: .5rem 1.25rem }
.term { display: flex; gap: .4rem; margin: 0; font-size: .85rem; overflow-wrap: anywhere }
.term :global(svg) { margin-block-start: .15em }
.list-field { --gap: .35rem }
