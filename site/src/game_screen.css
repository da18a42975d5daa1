.game { gap: 2.5rem; outline: none }
.board-side { gap: .6rem }
.board-side :global(.seat) { justify-content: center }
h1 a { color: inherit; text-decoration: none }
h1 a:hover { text-decoration: underline }
