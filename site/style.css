@import "stet/look";

/* The build works out the page's colors from this one. `stet doc PAGE-PARTS.look` has the other settings, and the classes. */
@palette { color: #4656c9; gray: cool }

/* A name or a link can be one long word, so any text breaks before it runs out of its place. */
body { overflow-wrap: anywhere }
[role=menuitem], [role=option] { white-space: normal }
@media (min-width: 48rem) { .name-cell { max-width: 12rem; white-space: normal; overflow-wrap: break-word } }

/* Some fonts stack a letter's accents without end. */
hgroup p, .message p { overflow-y: clip }

.sign-in { width: 100%; max-width: 26rem; margin-inline: auto }
.signed-out { visibility: hidden }
.sign-in-again { width: 26rem; border: 0; background: none; box-shadow: none }
.sign-in-again[open] { display: grid; gap: 1rem }
.sign-in-again > .row { order: -1 }
.sign-in-again::backdrop { background: var(--background) }
fieldset[name=code] { display: contents }

/* Each quantity keeps its color wherever it's drawn. */
.mass { --quantity: light-dark(#4f5f86, #9aa9d0) }
.heat { --quantity: light-dark(#d97706, #f5a54a) }
.noise { --quantity: light-dark(#0e7490, #4cc3dd) }
.needs { --quantity: light-dark(#7c3aed, #b79cf7) }
.listed { --quantity: light-dark(#be185d, #f58ab8) }
.quantity { display: flex; align-items: center; gap: .4rem }
.quantity-icon { color: var(--quantity); flex: none }

.account-link { color: inherit; text-decoration: none; flex-wrap: nowrap }
.account-link > .wide-only { max-width: min(23rem, 100vw - 52rem); overflow: hidden; text-overflow: ellipsis; white-space: nowrap }
.pair { display: grid; grid-template-columns: repeat(auto-fit, minmax(9rem, 1fr)); gap: 1rem }
.person { flex-wrap: nowrap; overflow-wrap: anywhere }
.spread { justify-content: space-between }
.with-aside { display: grid; grid-template-columns: minmax(0, 1fr); gap: 2rem; align-items: start }
form.with-aside { max-width: 62rem; row-gap: 1rem }
@media (min-width: 60rem) { .with-aside { grid-template-columns: minmax(0, 1fr) 21rem } }
.named { display: grid; min-width: 0; justify-items: start }
.named > a { font-weight: 600; color: inherit; text-decoration: none }
.named > small { white-space: normal }
.named > a:hover { text-decoration: underline }

/* Something that waits for the person who is looking at it. */
.callout { border-color: var(--primary); background: color-mix(in oklab, var(--primary) 7%, var(--card)) }
.answer { display: flex; flex-wrap: wrap; align-items: center; gap: 1rem }
.answer > :first-child { flex: 1 1 20rem; display: grid; gap: .25rem }

.reasons { list-style: none; margin: 0; padding: 0; display: grid; gap: .3rem }
.reasons > li { display: flex; gap: .45rem; margin: 0 }
.reasons svg { margin-block-start: .15em }

.welcome { width: 100%; max-width: 26rem; margin-inline: auto }
.doorway { padding: 2.5rem 1rem }
