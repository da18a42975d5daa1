.stepper { justify-content: center }
.counter { min-width: 5rem; text-align: center; font-variant-numeric: tabular-nums }
.caption { margin: 0; text-align: center }

/* A reversed column starts out scrolled to its end, where the latest move is. */
.scroller { display: flex; flex-direction: column-reverse; max-height: 21rem; overflow-y: auto }
.sheet { padding: 0; list-style: none }
.sheet li { margin: 0 }
.sheet li.black { border-bottom: 1px solid var(--border) }
.sheet button { display: grid; grid-template-columns: 2.4rem 1fr auto; align-items: baseline; gap: .25rem; width: 100%; padding: .3rem .5rem; border-radius: var(--radius); text-align: start }
.sheet button:is(:hover, [aria-current]) { background: var(--manila) }
.sheet button[aria-current] .move { font-weight: 700 }

/* The mark goes under the date, since side by side they'd squeeze the move on a phone. */
.postmark { display: grid; justify-items: end; gap: .15rem }

.remark { font-family: var(--font-heading); font-size: 1.05rem; font-style: italic; color: var(--primary-text); overflow-wrap: anywhere }
.sheet .remark { padding: .1rem .5rem .4rem 3.15rem }
