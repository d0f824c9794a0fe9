.overlap {
  display: grid;
  gap: 0.4rem;
  padding: 1.1rem 1.3rem;
  border: 1px solid var(--rise);
  border-radius: var(--radius);
  background: var(--rise-wash);
}

.overlap header {
  display: flex;
  flex-wrap: wrap;
  justify-content: space-between;
  align-items: baseline;
  gap: 0.3rem 1rem;
}

.overlap h2 {
  display: flex;
  align-items: center;
  gap: 0.5rem;
  color: var(--rise);
  font-size: 1.35rem;
}

.owed { color: var(--rise); font-size: 1.2rem; }

.doubts {
  display: grid;
  gap: 0.4rem;
  margin-top: 0.5rem;
  padding-top: 0.7rem;
  border-top: 1px dashed var(--border);
  font-size: 0.9rem;
}

.doubt {
  display: flex;
  justify-content: space-between;
  align-items: center;
  gap: 0.8rem;
  max-width: 24rem;
  overflow-wrap: anywhere;
}

.doubts p { margin: 0; }
.doubt button { flex: none; }

.timeline {
  display: grid;
  gap: 0.35rem;
  margin: 0.5rem 0 0;
  padding: 0;
  list-style: none;
  font-size: 0.9rem;
}

.timeline li {
  display: grid;
  grid-template-columns: 11.5rem minmax(0, 1fr) 4.2rem;
  gap: 0.1rem 0.8rem;
  align-items: center;
  margin: 0;
}

.what { display: grid; line-height: 1.25; }
.what small { color: var(--muted-foreground); }
.cost { text-align: end; font-variant-numeric: tabular-nums; }

/* The mask cuts each lane into days. */
.lane {
  position: relative;
  height: 1.3rem;
  background: color-mix(in srgb, var(--foreground) 7%, transparent);
  mask: linear-gradient(90deg, #000 82%, #0000 0) 0 0 / calc(100% / var(--days)) 100%;
  print-color-adjust: exact;
}

.lane > * { position: absolute; inset-block: 0; }
.billed { background: var(--primary); }
.credited { background: color-mix(in srgb, var(--fall) 55%, var(--sheet)); }
.twice { background: var(--rise); }

@media print {
  .doubts { display: none; }
}

@media (max-width: 620px) {
  .overlap { padding: 0.9rem; }
  .timeline li { grid-template-columns: minmax(0, 1fr) auto; }
  .lane { order: 1; grid-column: 1 / -1; height: 0.9rem; }
}
