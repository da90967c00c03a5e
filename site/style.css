@import "stet/look";

@palette { color: #41702f; gray: warm }

:root {
  --font-heading: "Iowan Old Style", "Palatino Linotype", Palatino, Georgia, "Liberation Serif", serif;
  --radius: 10px;

  --paper: light-dark(#f6efdd, #1f1c16);
  --sheet: light-dark(#fffbf0, #2b271f);
  --hairline: light-dark(#e0d4b6, #453e30);
  --faint-ink: light-dark(#6b5f49, #b9ad94);
  --trouble: light-dark(#b3261e, #ff9c8f);
  --soil: #6a4b33;
  --furrow: #5b3f2a;
  --water: #4aa3d8;
  --deep-water: #175a86;
}

html, body { background: var(--paper) }

h1, h2, h3 { font-family: var(--font-heading); letter-spacing: 0 }

/* Each crop has a color for its bed, a darker one for edges, and a pale one for highlights. */
.crop-beans { --bed: #a68bcb; --edge: #584084; --pale: #f1e9ff }
.crop-wheat { --bed: #ecc65a; --edge: #8d6412; --pale: #fff5d1 }
.crop-roots { --bed: #e58a5c; --edge: #8f3a17; --pale: #fff0de }
.crop-clover { --bed: #7db467; --edge: #2d6230; --pale: #e3f6d2 }

/* A panel is one of the sheets of paper on either side of the field. */
.panel {
  display: grid;
  gap: 0.7rem;
  padding: 0.9rem 1rem 1rem;
  border: 1px solid var(--hairline);
  border-radius: 14px;
  background: var(--sheet);
}

.panel h2 { margin: 0; font-size: 1.15rem }

/* A callout is one of the slips that float beside the field. */
.callout {
  margin: 0;
  padding: 0.4rem 0.6rem;
  border: 2px solid var(--trouble);
  border-radius: 12px;
  background: var(--sheet);
}

.aside { color: var(--faint-ink); font-size: 0.85rem }
