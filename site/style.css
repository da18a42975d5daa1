@import "stet/look";

/* Blue-black ink on writing paper, with the red and blue edge of an airmail envelope. */
@palette { color: #24477f; gray: warm }

:root {
  --font-heading: "Iowan Old Style", "Palatino Linotype", Palatino, Georgia, "Liberation Serif", serif;
  --font-size: 15px;
  --radius: 6px;
  --paper: #faf6ed;
  --manila: #ece2cb;
  --post-red: #b93a2e;
  --airmail: repeating-linear-gradient(-45deg, #c4473a 0 12px, #fffaf0 0 20px, #2f5698 0 32px, #fffaf0 0 40px);
}
@media (prefers-color-scheme: dark) {
  :root { --paper: #171513; --manila: #38332d; --post-red: #ef8a7e }
}

html, body { background: var(--paper) }
h1 { font-size: 2rem }
h2 { font-size: 1.35rem }
h3 { font-size: 1.15rem }
h1, h2, h3 { font-family: var(--font-heading); overflow-wrap: anywhere }
.card :is(p, ul, ol, h2, h3) { margin-block: 0 }

.airmail::before { content: ""; display: block; height: 6px; background: var(--airmail) }
.brand { font-family: var(--font-heading); font-size: 1.2rem }
.account { display: flex; align-items: center; gap: .5rem; color: inherit; text-decoration: none }
.account .wide-only { max-width: 10rem; overflow: hidden; text-overflow: ellipsis; white-space: nowrap }
.narrow-screen { --gap: 1.5rem; width: 100%; max-width: 42rem; margin-inline: auto }
.narrow-screen form { max-width: none }

.story { max-width: 46rem; font-family: var(--font-heading); font-size: 1.15rem; font-style: italic; overflow-wrap: anywhere }

/* A board, with a panel beside it. */
.table-top { display: grid; grid-template-columns: minmax(0, 1fr) minmax(0, 26rem); align-items: start; gap: 1.5rem 2.5rem }

.editor { max-width: none }
.editor textarea { min-height: 0 }
.workbench { display: grid; grid-template-columns: 14rem minmax(0, 1fr); align-items: start; gap: 1rem 1.5rem }

@media (max-width: 52rem) { .table-top, .workbench { grid-template-columns: minmax(0, 1fr) } }

/* A tile is a card with a small board on it, and its heading's link covers all of it. */
.tiles { display: grid; grid-template-columns: repeat(auto-fill, minmax(min(100%, 21rem), 1fr)); gap: 1rem; padding: 0 }
.tiles:empty { display: none }
.tile { position: relative; display: flex; align-items: center; gap: 1rem; margin: 0; padding: 1rem }
.tile:hover { border-color: var(--primary) }
.tile > :last-child { display: grid; justify-items: start; gap: .35rem; min-width: 0; overflow-wrap: anywhere }
.tile .badge { white-space: normal }
.tile a { color: inherit; text-decoration: none }
.tile a::after { content: ""; position: absolute; inset: 0 }
.excerpt { display: -webkit-box; -webkit-box-orient: vertical; -webkit-line-clamp: 3; overflow: hidden; font-size: .9rem }

/* A card that's waiting for the reader's move has an airmail edge. */
.postcard, .postcard:hover {
  border: 5px solid transparent;
  background: linear-gradient(var(--card), var(--card)) padding-box, var(--airmail) border-box;
  box-shadow: 0 2px 8px #0002;
}

.ledger { --background: var(--card) }

/* Signing in */
main:has(.welcome) { width: 100%; max-width: none; padding-inline: 1rem }
.sign-in { width: 100%; max-width: 24rem; margin-inline: auto }
.signed-out { visibility: hidden }
.sign-in-again { width: 26rem; border: 0; background: none; box-shadow: none }
.sign-in-again[open] { display: grid; gap: 1rem }
.sign-in-again > .row { order: -1 }
.sign-in-again::backdrop { background: var(--background) }
fieldset[name=code] { display: contents }
