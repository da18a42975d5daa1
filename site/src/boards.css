.board {
  --token-size: 76%;
  --token-ring: 4px;
  position: relative;
  display: grid;
  grid-template-columns: repeat(var(--files), minmax(0, 1fr));
  width: min(100%, var(--board-height, clamp(20rem, 100dvh - 17rem, 38rem)) * var(--files) / var(--ranks));
  margin-inline: auto;
  border: 6px solid #4a3b2a;
  border-radius: 6px;
  box-shadow: 0 6px 18px #0002;
  direction: ltr;
  print-color-adjust: exact;
}
.square { position: relative; display: grid; place-items: center; aspect-ratio: 1; background: #efe2c4 }
.shaded { background: #8fa5bd }

.square > :global(button) {
  all: unset;
  position: absolute;
  inset: 0;
  display: grid;
  place-items: center;
}
.square > :global(button:enabled) { cursor: pointer }
.square > :global(button:enabled:hover) { box-shadow: inset 0 0 0 3px #24477f88 }
.square > :global(button:focus-visible) { outline: 3px solid #171d2c; outline-offset: -3px }

.rank-name, .file-name { position: absolute; color: #262b36; font-size: .7rem; font-weight: 600; line-height: 1; pointer-events: none }
.rank-name { top: 3px; left: 3px }
.file-name { right: 3px; bottom: 3px }

.thumbnail { --board-height: var(--thumbnail-size, 9rem); display: grid; place-items: center; flex: none; width: var(--board-height) }
.thumbnail .board { --token-size: 84%; --token-ring: 2px; border-width: 3px; border-radius: 3px; box-shadow: none }
.thumbnail :is(.rank-name, .file-name) { display: none }
