.guide { display: grid; grid-template-columns: repeat(auto-fill, minmax(min(100%, 20rem), 1fr)); gap: .75rem; padding: 0 }
.guide li { display: flex; align-items: start; gap: 1rem; margin: 0; padding: .85rem }
.summary { display: grid; justify-items: start; gap: .3rem; font-size: .9rem }

.diagram {
  --token-size: 100%;
  display: grid;
  grid-template-columns: repeat(7, minmax(0, 1fr));
  flex: none;
  width: var(--diagram-size, 8.75rem);
  border: 1px solid var(--border);
  direction: ltr;
}
.spot { position: relative; display: grid; place-items: center; aspect-ratio: 1; background: var(--paper) }
.spot:nth-child(odd) { background: var(--manila) }

.mark { width: 100%; height: auto; color: var(--primary-text); fill: currentColor; stroke: currentColor; stroke-linejoin: round }
.mark.moving { fill: none }
.mark.capturing { color: var(--post-red) }

.legend { display: flex; flex-wrap: wrap; gap: .25rem 1rem; font-size: .85rem }
.legend span { display: flex; align-items: center; gap: .25rem }
.legend .mark { width: 1rem }
