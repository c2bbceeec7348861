@import "stet/look";

@palette { color: #9c2f24; gray: warm }

:root {
  --font-heading: "Iowan Old Style", "Palatino Linotype", Palatino, Georgia, "Liberation Serif", serif;
  --paper: #f6efe0;
  --sheet: #fffcf4;
  --ink: #2c231d;
  --faint-ink: #6b5f52;
  --rule: #e2d7c0;
  --gold: #f2b01e;
  --amber: #8a5a00;
  --madder: #9c2f24;
  --leaf: #3a7428;
  --water: #3f92b5;
}

html, body { background: var(--paper); color: var(--ink) }
h1, h2, h3, p, figure { margin: 0 }

.sheet {
  padding: 0.6rem 1rem;
  border: 1px solid var(--rule);
  border-radius: 12px;
  background: var(--sheet);
}

.sheet > header { display: flex; flex-wrap: wrap; align-items: baseline; justify-content: space-between; gap: 0 0.75rem }
.sheet > header strong { font-size: 0.84rem }

.eyebrow {
  color: var(--faint-ink);
  font: 600 0.7rem/1.4 var(--font-sans);
  letter-spacing: 0.08em;
  text-transform: uppercase;
}
