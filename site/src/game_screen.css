.game { gap: 2.5rem; outline: none; overflow-wrap: anywhere }
.board-side { gap: .6rem }
.board-side :global(.seat) { justify-content: center }
h1 a { color: inherit; text-decoration: none }
h1 a:hover { text-decoration: underline }

/* A dashed edge shows that the board has a move on it that hasn't been played. */
.penciled :global(.board) { outline: 2px dashed var(--primary-text); outline-offset: 3px }
.penciled-caption { margin: 0; color: var(--primary-text); font-weight: 600; text-align: center }

@media (min-width: 52.01rem) and (min-height: 40rem) {
  .board-side { position: sticky; top: 4.5rem }
}
