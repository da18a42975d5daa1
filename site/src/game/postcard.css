.composer { gap: .75rem; outline: none }
.chosen-move { font-family: var(--font-heading); font-size: 1.4rem; font-style: italic; color: var(--primary-text) }

.envelope { display: grid; gap: .5rem; padding: .85rem; border-radius: var(--radius); background: var(--manila); outline: none }
.envelope small { color: inherit }
.envelope ul { display: grid; gap: .35rem; padding: 0 }
.envelope ul:empty { display: none }
.envelope li { display: flex; align-items: center; justify-content: space-between; margin: 0; padding: .25rem .25rem .25rem .6rem; border-radius: var(--radius); background: var(--card); font-size: .9rem }
.envelope strong { display: inline-block }
.envelope > button { justify-self: start; background: var(--card) }
