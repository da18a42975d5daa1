.welcome { display: flex; align-items: center; justify-content: center; gap: 6vw; min-height: 90dvh }
.stack { flex: 0 1 24rem }
h1 { font-size: 2.5rem }
.postcard { --thumbnail-size: min(24rem, 36vw); padding: 2rem .25rem; border-width: 10px; border-radius: var(--radius); rotate: 3deg }
