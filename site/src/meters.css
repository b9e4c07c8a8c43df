.meter { display: grid; gap: .3rem; min-width: 9rem; width: 100%; font-variant-numeric: tabular-nums }
.meter.over { --quantity: var(--destructive) }
.meter-words { display: flex; justify-content: space-between; align-items: baseline; gap: .5rem; color: var(--muted-foreground); font-size: .85rem }
.meter-words b { color: var(--foreground); font-weight: 600 }
.over b, .over small { color: var(--destructive) }
.meter-track { display: flex; height: .5rem; border-radius: .25rem; overflow: hidden; background: var(--border) }
.meter-track > span { background: var(--quantity); transition: width .2s }
.meter-track > span + span { border-inline-start: 2px solid var(--card) }
.output { --gap: .75rem; flex-wrap: nowrap; font-size: .85rem }
.tolerances { color: var(--muted-foreground); font-size: .85rem }
.output > span, .tolerances > span { gap: .2rem }
