.put-back { color: var(--fall); }

.halves {
  display: grid;
  grid-template-columns: minmax(0, 7fr) minmax(0, 5fr);
  gap: 1.5rem;
  align-items: start;
}

.reasons { display: grid; gap: 1.5rem; }
section { padding: 1.2rem 1.4rem; }
h2 { margin-bottom: 0.6rem; font-size: 1.3rem; }

h3 {
  margin: 1rem 0 0.2rem;
  color: var(--primary-text);
  font: 600 0.9rem var(--font-sans);
  letter-spacing: 0;
}

.entry { display: flex; align-items: baseline; gap: 1rem; margin: 0; padding: 0.22rem 0; }
.entry > :first-child { flex: 1; overflow-wrap: anywhere; }
.entry > :last-child { white-space: nowrap; font-variant-numeric: tabular-nums; }
.entry small { color: var(--muted-foreground); }
.strong { font-size: 1.1em; font-weight: 700; }
.last { margin-top: 0.9rem; padding-top: 0.6rem; border-top: 3px double var(--foreground); }
.still-owed .muted { margin: -0.3rem 0 0.5rem; }
.ahead p { margin: 0.4rem 0 0; }

.receipt { padding-bottom: 2rem; font: 0.83rem/1.4 var(--font-bill); }
.receipt h2, .period { margin: 0; text-align: center; }
.period { color: var(--muted-foreground); }

.receipt h3 {
  padding-top: 0.7rem;
  margin-top: 0.7rem;
  border-top: 1px dashed var(--border);
  color: inherit;
  font: inherit;
  font-weight: 700;
}

.receipt .entry:not(.last) { padding-block: 0.08rem; }

@media (max-width: 860px) {
  .halves { grid-template-columns: minmax(0, 1fr); }
  section { padding-inline: 1rem; }
}
