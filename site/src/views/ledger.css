.title, .ledger { justify-self: center; width: min(52rem, 100%); }
.ledger { padding: 0.4rem 1.2rem 0.9rem; }
.charge small { margin-inline-start: 0.3rem; color: var(--muted-foreground); font-weight: 400; }

.foot {
  display: grid;
  grid-template-columns: 1fr 140px 140px 130px;
  padding-top: 0.7rem;
  border-top: 3px double var(--foreground);
  font-weight: 700;
  text-align: end;
}

.foot > :first-child { text-align: start; }
.foot > :nth-child(2), .foot > :nth-child(3) { padding-inline-end: 12px; }

@media (max-width: 620px) {
  .ledger { padding-inline: 0.7rem; }
  .foot { grid-template-columns: repeat(4, auto); }
}

/* The arrow that folds a phone's charges is otherwise shown only under the pointer. */
.ledger :global(tbody .table-sort svg) { opacity: 1; visibility: visible; }
