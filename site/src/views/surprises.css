.gap {
  display: grid;
  grid-template-columns: repeat(auto-fit, minmax(min(22rem, 100%), 1fr));
  gap: 0.7rem 2.5rem;
  align-items: start;
  padding: 1.1rem 1.3rem;
}

h2 { font-size: 1.35rem; }
ul { margin: 0; padding: 0; list-style: none; }

li {
  display: flex;
  justify-content: space-between;
  align-items: baseline;
  gap: 1rem;
  margin: 0;
  padding: 0.22rem 0;
  overflow-wrap: anywhere;
}

small { color: var(--muted-foreground); }
b { white-space: nowrap; font-weight: 400; font-variant-numeric: tabular-nums; }
.sum { margin-top: 0.35rem; padding-top: 0.45rem; border-top: 1px solid var(--foreground); }
.sum > * { font-weight: 650; }

@media (max-width: 620px) {
  .gap { padding: 0.9rem; }
  small { display: block; }
}
