.kinds { display: grid; grid-template-columns: repeat(auto-fill, minmax(9.5rem, 1fr)); gap: .25rem }
.kinds button { justify-content: start; height: auto; padding: .4rem .6rem; white-space: normal }
.kinds button[aria-pressed=true] { background: var(--manila) }

.emblems { display: grid; grid-template-columns: repeat(auto-fill, minmax(2.6rem, 1fr)) }
.emblems button { height: auto; padding: .25rem }

.columns { --column-width: 17rem; --gap: 2rem; align-items: start }
.steps { --diagram-size: min(100%, 20rem); --gap: .6rem }
.steps :global(.segmented button) { padding-inline: .35rem; font-size: .875rem }
.cover { all: unset; position: absolute; inset: 0; cursor: pointer }
.cover:is(:hover, :focus-visible) { outline: 2px solid var(--primary); outline-offset: -2px }
