@import "stet/look";

@palette { color: #1f5f6b; gray: warm }

:root {
  --font-heading: "Iowan Old Style", "Palatino Linotype", Charter, "Bitstream Charter", Georgia, serif;
  --font-bill: ui-monospace, "SF Mono", Menlo, Consolas, "DejaVu Sans Mono", monospace;
  --radius: 8px;

  /* Bills lie on a desk. Money that's added is red, money that's saved is green, and doubt is amber. */
  --desk: light-dark(#f4efe6, #171513);
  --sheet: light-dark(#fffefb, #242120);
  --background: var(--sheet);
  --rise: light-dark(#b93a1e, #ff9175);
  --rise-wash: light-dark(#fdeee8, #3a231d);
  --fall: light-dark(#1d7248, #6fd3a0);
  --doubt: light-dark(#8a5a00, #f0bd5a);
  --doubt-wash: light-dark(#fdf3d9, #382d16);
}

html, body { background: var(--desk); }

h1, h2, h3 {
  margin: 0;
  font-family: var(--font-heading);
  font-weight: 600;
  letter-spacing: -0.01em;
}

.masthead, main { width: min(68rem, 100% - 2rem); margin-inline: auto; }

.masthead {
  display: flex;
  flex-wrap: wrap;
  align-items: center;
  gap: 0.3rem 2rem;
  padding-top: 0.7rem;
}

.masthead [role="tablist"] { margin-inline-start: auto; }

.count {
  padding: 0 0.4rem;
  border-radius: 1rem;
  background: var(--rise);
  color: var(--sheet);
  font-size: 0.8rem;
  font-weight: 700;
}

.brand { display: flex; align-items: center; gap: 0.5rem; font: 600 1.1rem var(--font-heading); }

.screen {
  display: grid;
  grid-template-columns: minmax(0, 1fr);
  gap: 1.75rem;
  padding-block: 1.75rem 4rem;
}

.title {
  display: flex;
  flex-wrap: wrap;
  justify-content: space-between;
  align-items: end;
  gap: 0.8rem 2rem;
}

.title h1 { font-size: clamp(1.9rem, 4vw, 2.6rem); line-height: 1.1; }
.title hgroup p { margin-top: 0.5rem; font-size: 1.05rem; }
.screen:focus { outline: 0; }
.onward { display: grid; justify-items: center; gap: 0.6rem; }
.onward .primary { min-height: 2.9rem; padding-inline: 1.6rem; font-size: 1.05rem; }

.caution {
  display: flex;
  flex-wrap: wrap;
  justify-content: space-between;
  align-items: center;
  gap: 0.5rem 1rem;
  margin-bottom: -1rem;
  padding: 0.7rem 1rem;
  border-radius: var(--radius);
  background: var(--doubt-wash);
}

.caution + :not(.caution) { margin-top: 1rem; }

.rise { color: var(--rise); }
.fall { color: var(--fall); }

.sheet { border-radius: var(--radius); background: var(--sheet); }

/* A sheet with a torn lower edge, like a till receipt. */
.paper {
  padding-bottom: 8px;
  border-radius: var(--radius) var(--radius) 0 0;
  background: var(--sheet);
  mask: conic-gradient(from -45deg at bottom, #0000, #000 1deg 89deg, #0000 90deg) 50% 0 / 14px calc(100% + 1px) repeat-x;
}

@media (max-width: 860px) {
  .masthead { justify-content: space-between; column-gap: 0; }
  .masthead [role="tablist"] { order: 1; width: 100%; justify-content: space-between; gap: 0; }
}

@media (max-width: 440px) {
  .masthead [role="tab"] { gap: 0.2rem; font-size: 0.78rem; }
  .count { padding-inline: 0.3rem; font-size: 0.7rem; }
}

@media print {
  :root { --desk: white; --sheet: white; }
  .masthead, .onward { display: none; }
}
