.token {
  display: inline-grid;
  place-items: center;
  flex: none;
  width: var(--token-size, 2rem);
  aspect-ratio: 1;
  border-radius: 50%;
  box-shadow: 0 1px 2px #0006, inset 0 0 0 1px #0003;
  vertical-align: middle;
  print-color-adjust: exact;
}
.token :global(svg) { width: 62%; height: 62%; stroke-width: 1.7 }
.white { background: radial-gradient(circle at 35% 30%, #fffefa, #f3e8d0); color: #3a2c19 }
.black { background: radial-gradient(circle at 35% 30%, #3a465f, #171d2c); color: #f6eedc }
.protected { outline: var(--token-ring, 2px) solid #dba021; outline-offset: -1px }
