.standing { max-width: 46rem; margin-top: 0.4rem; }
.standing:focus { outline: 0; }

dl {
  display: grid;
  grid-template-columns: repeat(4, 1fr);
  gap: 0.5rem 1rem;
  margin: 0 0 0.2rem;
  padding: 0.7rem 0.9rem;
  border-radius: var(--radius);
  background: var(--desk);
}

dl div { display: block; }
dt { color: var(--muted-foreground); font-size: 0.85rem; font-weight: 400; }
dd { margin: 0; font-size: 1.1rem; font-weight: 650; font-variant-numeric: tabular-nums; }

.way {
  display: flex;
  justify-content: space-between;
  align-items: center;
  gap: 0.8rem;
  margin: 0;
  padding: 0.45rem 0;
  font-size: 0.92rem;
}

.way + .way { border-top: 1px dashed var(--border); }
.way small { display: block; color: var(--muted-foreground); }
.way button { flex: none; }

@media (max-width: 620px) {
  dl { grid-template-columns: repeat(2, 1fr); }
}

@media print {
  dl { padding-inline: 0; }
  .way { display: none; }
}
