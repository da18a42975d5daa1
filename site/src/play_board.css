button[data-square].last { background: #f2c94c80 }
button[data-square].attacked { background: #d6453a }
button[data-square][aria-pressed=true] { background: #3f74c9 }
.target::after { content: ""; position: absolute; inset: 36%; border-radius: 50%; background: #1b3a6bcc }
.target:has(:global(.token))::after { inset: 4%; border: 4px solid #b93a2e; background: none }

.choices { --token-size: 1.6rem; display: grid; gap: .35rem; padding: 0; outline: none }
.choices li { display: grid; grid-template-columns: auto 7rem 1fr; align-items: center; gap: .5rem; margin: 0; font-size: .9rem; overflow-wrap: anywhere }
.choices div { display: flex; flex-wrap: wrap; gap: .25rem }
.choices button { min-width: 2.5rem }
.capture { color: var(--post-red); font-weight: 700 }
