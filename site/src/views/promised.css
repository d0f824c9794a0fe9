.promised { display: flex; flex-wrap: wrap; align-items: center; gap: 0.3rem 0.8rem; }
label { display: flex; align-items: center; gap: 0.6rem; margin: 0; }
.input { width: 8rem; border-color: var(--border); }
.input:has([aria-invalid="true"]) { border-color: var(--rise); }
.sign { color: var(--muted-foreground); }
input { min-width: 0; padding-inline-start: 0.3rem; font-variant-numeric: tabular-nums; }

@media print {
  .promised { display: none; }
}
