@import "stet/look";

@palette { color: #b8325e }

:root {
  --radius: 10px;
  --font-heading: "Iowan Old Style", "Palatino Linotype", Palatino, Georgia, "Liberation Serif", serif;
  --font-formula: ui-monospace, "SF Mono", Menlo, Consolas, "Liberation Mono", monospace;

  --cream: #fdf6ec;
  --paper: #fffdf9;
  --background: var(--paper);
  --tile: #ffffff;
  --rule: #ecdcc8;
  --wire: #d2b99c;
  --butter: #ffe9a8;
  --caramel: #d08a1d;
}

@media (prefers-color-scheme: dark) {
  :root {
    --cream: #1b1519;
    --paper: #251d22;
    --tile: #30262c;
    --rule: #463840;
    --wire: #6b5762;
    --butter: #5e4a1a;
    --caramel: #e2ab4f;
  }
}

html, body { background: var(--cream) }

/* This keeps a focused cell from being scrolled in under the bar that runs the order. */
.board :is(button, input) { scroll-margin-bottom: 8.5rem }

h1, h2, h3 { font-family: var(--font-heading); letter-spacing: 0 }

.page {
  display: grid;
  grid-template-columns: minmax(0, 1fr);
  gap: 0.875rem;
  max-width: 84rem;
  margin: 0 auto;
  padding: 0 clamp(0.625rem, 2vw, 1.5rem) 3rem;
}

.panel {
  background: var(--paper);
  border: 1px solid var(--rule);
  border-radius: 16px;
}
