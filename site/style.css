@import "stet/look";

/* Blue-black ink on writing paper, with the red and blue edge of an airmail envelope. */
@palette { color: #24477f; gray: warm }

:root {
  --font-heading: "Iowan Old Style", "Palatino Linotype", Palatino, Georgia, "Liberation Serif", serif;
  --radius: 6px;
  --paper: light-dark(#faf6ed, #171513);
  --post-red: light-dark(#b93a2e, #ef8a7e);
  --airmail: repeating-linear-gradient(-45deg, #c4473a 0 12px, #fffaf0 0 20px, #2f5698 0 32px, #fffaf0 0 40px);
}

body { background: var(--paper) }
h1 { font-size: 2rem }
h2 { font-size: 1.35rem }
h3 { font-size: 1.15rem }
h1, h2, h3 { overflow-wrap: anywhere }

.airmail::before { content: ""; display: block; height: 6px; background: var(--airmail) }
.brand { font-family: var(--font-heading); font-size: 1.2rem }
.account { display: flex; align-items: center; gap: .5rem; color: inherit; text-decoration: none }
.account .wide-only { max-width: 10rem; overflow: hidden; text-overflow: ellipsis; white-space: nowrap }
.narrow-screen { --gap: 1.5rem; width: 100%; max-width: 42rem; margin-inline: auto }

/* Signing in */
.sign-in { width: 100%; max-width: 24rem; margin-inline: auto }
.signed-out { visibility: hidden }
.sign-in-again { width: 26rem; border: 0; background: none; box-shadow: none }
.sign-in-again[open] { display: grid; gap: 1rem }
.sign-in-again > .row { order: -1 }
.sign-in-again::backdrop { background: var(--background) }
fieldset[name=code] { display: contents }
