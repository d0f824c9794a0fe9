.overview {
  display: grid;
  grid-template-columns: minmax(0, 5fr) minmax(0, 6fr);
  gap: 2.5rem;
  align-items: start;
}

.verdict { display: grid; gap: 1.1rem; }
.verdict h1 { font-size: clamp(2rem, 4.4vw, 3rem); line-height: 1.08; }
.explanation { font-size: 1.12rem; line-height: 1.5; }

.totals { display: grid; grid-template-columns: repeat(3, 1fr); gap: 0.6rem; margin: 0.4rem 0 0; }
.totals div { display: block; padding: 0.8rem 0.8rem 1.3rem; }
.totals dt { color: var(--muted-foreground); font-size: 0.85rem; font-weight: 400; }
.totals dd { margin: 0; font-size: clamp(1.1rem, 2.2vw, 1.5rem); font-weight: 650; }
.totals .likely { background: var(--primary); color: var(--primary-foreground); }
.totals .likely * { color: inherit; }

.changes { display: grid; grid-template-columns: minmax(0, 1fr); gap: 0.6rem; }

.changes > header {
  display: flex;
  flex-wrap: wrap;
  justify-content: space-between;
  align-items: baseline;
  gap: 0.4rem 1rem;
}

.changes h2 { font-size: 1.5rem; }
.progress { display: flex; flex-wrap: wrap; gap: 0.2rem 1.2rem; color: var(--muted-foreground); }
.progress .expected b { color: var(--fall); }
.progress .questionable b { color: var(--rise); }

.change {
  display: grid;
  grid-template-columns: minmax(0, 1fr) auto auto;
  gap: 0.7rem 1.5rem;
  align-items: start;
  padding: 1rem 1.1rem;
  border-inline-start: 4px solid transparent;
  scroll-margin: 1rem;
}

.change.expected { border-color: var(--fall); }
.change.questionable { border-color: var(--rise); }
.words { display: grid; gap: 0.35rem; line-height: 1.5; overflow-wrap: anywhere; }
.heading { display: flex; flex-wrap: wrap; align-items: baseline; gap: 0.2rem 0.7rem; }
.heading h3 { font-size: 1.2rem; }
.owner { color: var(--muted-foreground); }
.amount { font-size: 1.2rem; line-height: 1.9rem; }

.marks { display: flex; gap: 0.4rem; }

.mark-expected[aria-pressed="true"] {
  border-color: var(--fall);
  background: var(--fall);
  color: var(--sheet);
}

.mark-questionable[aria-pressed="true"] {
  border-color: var(--rise);
  background: var(--rise);
  color: var(--sheet);
}

details { margin: 0; padding: 0; border: 0; font-size: 0.9rem; }

summary {
  justify-content: start;
  gap: 0.5rem;
  min-height: 0;
  padding: 0.2rem 0;
  color: var(--primary-text);
}

summary::after { margin-inline-start: 0; }

.pieces {
  display: grid;
  grid-template-columns: repeat(auto-fit, minmax(15rem, 1fr));
  gap: 0.6rem 2rem;
}

.pieces h4 { margin: 0.3rem 0; font-size: inherit; }
.pieces ul { margin: 0; padding: 0; list-style: none; }

.pieces li {
  display: flex;
  justify-content: space-between;
  gap: 1rem;
  margin: 0;
  padding: 0.2rem 0;
  border-top: 1px dashed var(--border);
}

.pieces li > :last-child { white-space: nowrap; }
.pieces small { color: var(--muted-foreground); white-space: nowrap; }

@media (max-width: 860px) {
  .overview { grid-template-columns: minmax(0, 1fr); gap: 1.5rem; }

  .change {
    grid-template-columns: auto minmax(0, 1fr);
    padding: 0.9rem 0.8rem;
    column-gap: 0.5rem;
  }

  .words { grid-column: 1 / -1; }
  .amount { font-size: 1.05rem; }
  .marks { flex-wrap: wrap; justify-content: end; }
}
