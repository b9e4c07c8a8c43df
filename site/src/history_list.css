.history { list-style: none; margin: 0; padding: 0; font-size: .9rem }
.history li { position: relative; margin: 0 .25rem; padding-block-end: .9rem; padding-inline-start: 1rem; border-inline-start: 1px solid var(--border) }
.history li:last-child { border-color: transparent; padding-block-end: 0 }
.history li::before { content: ""; position: absolute; inset-block-start: .4rem; inset-inline-start: -4px; width: 7px; height: 7px; border-radius: 50%; background: var(--muted-foreground) }
.history p { margin: 0 }
