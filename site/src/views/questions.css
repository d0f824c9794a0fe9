.questions { margin: 0; padding: 0.3rem 1.6rem 1rem; list-style: none; counter-reset: question; }

.hint { margin-block: 0 -0.75rem; }

li {
  position: relative;
  display: grid;
  gap: 0.35rem;
  margin: 0;
  padding: 1.2rem 0 1.2rem 2.7rem;
  overflow-wrap: anywhere;
  break-inside: avoid;
}

li + li { border-top: 1px dashed var(--border); }

li::before {
  counter-increment: question;
  content: counter(question);
  position: absolute;
  inset: 1.1rem auto auto 0;
  width: 1.8rem;
  border: 1.5px solid var(--rise);
  border-radius: 50%;
  color: var(--rise);
  font: 600 1rem/calc(1.8rem - 3px) var(--font-heading);
  text-align: center;
}

/* A settled follow-up isn't in the message, so it takes no number. */
li.settled::before {
  counter-increment: none;
  content: "✓";
  border-color: var(--fall);
  color: var(--fall);
}

.settled blockquote { color: var(--muted-foreground); }

li > * { margin: 0; }

.heading {
  display: flex;
  flex-wrap: wrap;
  justify-content: space-between;
  align-items: baseline;
  gap: 0.2rem 1rem;
}

h2 { font-size: 1.25rem; }

blockquote {
  max-width: 46rem;
  padding: 0.2rem 0 0.4rem;
  border: 0;
  color: inherit;
  font-size: 1.05rem;
  line-height: 1.5;
  white-space: pre-line;
}

blockquote::before { content: "“"; }
blockquote::after { content: "”"; }
textarea { max-width: 46rem; min-height: 0; border-color: var(--border); resize: none; }

@media (max-width: 620px) {
  .questions { padding-inline: 0.9rem; }
  li { padding-inline-start: 2.4rem; }
}

@media print {
  .actions, .unmarked, .caution, .hint, .settled, .all-settled { display: none; }
  textarea::placeholder { color: transparent; }
}
