/* The Moon's sky is black by day too, so these colors don't follow the page's theme. */
.moonscape {
  position: relative;
  display: grid;
  grid-template-columns: minmax(0, 1fr);
  justify-items: center;
  padding: 1.25rem 6% .75rem;
  border-radius: calc(var(--radius) * 1.5);
  background:
    radial-gradient(90% 4.5rem at 50% 100%, #8a8fa0, #666b7e 99%, transparent),
    radial-gradient(circle at 20% 30%, #fffb 1px, transparent 1.5px) 0 0 / 173px 131px,
    radial-gradient(circle at 70% 60%, #fff6 1px, transparent 1.5px) 0 0 / 109px 97px,
    linear-gradient(#090d21, #1d2552);
}
.earth { position: absolute; inset: 1rem 1.5rem auto auto; width: 2rem; height: 2rem; border-radius: 50%; background: radial-gradient(circle at 25% 30%, #d6ecff, #4b90e2 40%, #0d1430 75%) }
.dish { width: 3.75rem }
.body { width: min(20rem, 75%) }
.mast { container-type: inline-size; display: flex; flex-direction: column; align-items: center; width: 100%; min-height: 1.5rem; background: linear-gradient(#566086 0 0) center / .5rem 100% no-repeat }

/* Each pole is longer than it needs to be, and is cut off at the top of the crates. */
.flags { display: grid; gap: 2px; width: 100%; margin: 0; padding: 0; padding-block-end: .6rem; list-style: none; overflow: hidden }
.flags li { position: relative; display: flex; margin: 0; margin-inline: var(--inset) 0 }
.flags li::before { content: ""; position: absolute; inset-block-start: 0; inset-inline-start: 0; width: 1px; height: 1000rem; background: #c9d0e3 }
.flags .turned { justify-content: end; margin-inline: 0 var(--inset) }
.flags .turned::before { inset-inline: auto 0 }
.flag { z-index: 1; padding: .1rem .35rem; color: #10152e; font-size: .75rem; font-weight: 600; line-height: 1.15; text-decoration: none }

.shelf { display: flex; min-height: 3rem; border-block-end: .35rem solid #c9d0e3 }
.crate { display: grid; grid-template-columns: minmax(0, 1fr); align-items: center; min-width: 2px; border-radius: .35rem .35rem 0 0; box-shadow: inset 0 0 0 1px #121838; color: #10152e; font-size: .75rem; font-weight: 600; line-height: 1.15; text-align: center; text-decoration: none }
.crate:hover, .flag:hover { filter: brightness(1.1) }
.crate span { padding-inline: .25rem }
@container (width < 36rem) { .crate .if-wide { display: none } }
@container (width >= 36rem) { .flags .if-narrow { display: none } }
.plate { margin-block: .25rem .5rem; padding: .1rem .6rem; border-radius: 1rem; background: #121838; color: #c9d0e3; font-size: .8rem; text-decoration: none }
.plate:hover { color: white }

.accepted { background: #7fdcab }
.waiting { background: #f6d582 }
.concerned { background: #ff9f98 }
.earlier_concern { background: repeating-linear-gradient(135deg, #ff9f98 0 .25rem, #f6d582 0 .5rem) }
.legend { --gap: .25rem 1rem; color: var(--muted-foreground); font-size: .8rem }
.legend i { display: inline-block; width: .7rem; height: .7rem; margin-inline-end: .35rem; border-radius: .2rem }
