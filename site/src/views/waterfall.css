.waterfall { display: grid; margin: 0; padding: 0.8rem 0.7rem; }

.by-person { justify-self: end; margin: 0 0.4rem 0.4rem; font-size: 0.88rem; }

.step {
  display: grid;
  grid-template-columns: minmax(0, 1.25fr) minmax(0, 1fr) 4.8rem;
  gap: 0.6rem;
  align-items: center;
  width: 100%;
  min-height: 1.75rem;
  padding: 0 0.4rem;
  border-radius: 4px;
  font-size: 0.88rem;
  text-align: start;
}

button.step:hover { background: var(--desk); }
.name { overflow: hidden; text-overflow: ellipsis; white-space: nowrap; }
.name small { color: var(--muted-foreground); font-size: inherit; }
.figure { text-align: end; font-variant-numeric: tabular-nums; }

/* A name may end in the number that tells two phones apart, so it's never cut short. */
.person { padding-block: 0.35rem; }
.person .name { overflow-wrap: anywhere; white-space: normal; }
.person b { font-weight: 600; }
.person small { display: block; }

.sum {
  margin-top: 0.35rem;
  padding-top: 0.35rem;
  border-top: 1px solid var(--foreground);
  border-radius: 0;
  font-weight: 650;
}

.track { position: relative; height: 1rem; }
.bar { position: absolute; inset-block: 0; min-width: 2px; }

.bar, .swatch {
  border-radius: 2px;
  background: repeating-linear-gradient(135deg, currentcolor 0 1.5px, transparent 1.5px 5px);
  box-shadow: inset 0 0 0 1px currentcolor;
  print-color-adjust: exact;
}

.solid { background: currentcolor; }

figcaption {
  display: flex;
  justify-content: end;
  gap: 1rem;
  margin: 0.4rem 0.4rem 0;
  color: var(--muted-foreground);
  font-size: 0.8rem;
}

figcaption span { display: flex; align-items: center; gap: 0.35rem; }
.swatch { width: 1.1rem; height: 0.7rem; }

@media print {
  .by-person { display: none; }
}

@media (max-width: 520px) {
  .step { grid-template-columns: minmax(0, 1fr) auto; gap: 0.15rem 0.6rem; padding-block: 0.25rem; }
  .track { order: 1; grid-column: 1 / -1; height: 0.6rem; }
  .person { align-items: start; padding-block: 0.45rem; }
}
