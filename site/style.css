@import "stet/look";

@palette { color: #b8325e; gray: warm }

:root {
  --radius: 10px;
  --font-heading: "Iowan Old Style", "Palatino Linotype", Palatino, Georgia, "Liberation Serif", serif;
  --font-formula: ui-monospace, "SF Mono", Menlo, Consolas, "Liberation Mono", monospace;

  --cream: light-dark(#fdf6ec, #1b1519);
  --paper: light-dark(#fffdf9, #251d22);
  --tile: light-dark(#ffffff, #30262c);
  --rule: light-dark(#ecdcc8, #463840);
  --wire: light-dark(#d2b99c, #6b5762);
  --butter: light-dark(#ffe9a8, #5e4a1a);
  --caramel: light-dark(#d08a1d, #e2ab4f);
}

html, body { background: var(--cream) }

h1, h2, h3 { font-family: var(--font-heading); letter-spacing: 0 }

.page {
  display: grid;
  grid-template-columns: minmax(0, 1fr);
  gap: 0.875rem;
  max-width: 84rem;
  margin: 0 auto;
  padding: 0 clamp(0.625rem, 2vw, 1.5rem) 3rem;
}

.panel {
  background: var(--paper);
  border: 1px solid var(--rule);
  border-radius: 16px;
}
