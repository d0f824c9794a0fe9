.intro {
  display: grid;
  grid-template-columns: 1.35fr 1fr;
  gap: 1.5rem 3rem;
  align-items: end;
}

h1 { font-size: clamp(2.1rem, 5vw, 3.3rem); line-height: 1.05; }
h1 em { color: var(--rise); }
hgroup p { margin-top: 0.9rem; max-width: 34rem; font-size: 1.1rem; }

.examples { display: grid; gap: 0.45rem; }
.examples > small { color: var(--muted-foreground); }

.example {
  display: flex;
  justify-content: space-between;
  align-items: center;
  gap: 1rem;
  padding: 0.55rem 0.9rem;
  border: 1px solid var(--border);
  border-radius: var(--radius);
  background: var(--sheet);
  text-align: start;
}

.example:disabled { opacity: 0.5; }
.example:enabled:hover { border-color: var(--primary); }
.example span, .line { display: grid; }
.example small, .line small { color: var(--muted-foreground); }

.bills { display: grid; grid-template-columns: 1fr 1fr; gap: 1.5rem; align-items: start; }
.pane { display: grid; gap: 0.5rem; min-width: 0; grid-template-columns: minmax(0, 1fr); }

.paper header {
  display: flex;
  justify-content: space-between;
  align-items: center;
  padding: 0.6rem 0.6rem 0.6rem 1.1rem;
  border-bottom: 1px dashed var(--border);
}

.paper h2 { font-size: 1.15rem; }

.paper:has(textarea:focus-visible) {
  box-shadow: 0 -3px 0 var(--primary) inset, 0 3px 0 var(--primary) inset;
}

textarea {
  display: block;
  width: 100%;
  height: 16.5rem;
  field-sizing: fixed;
  padding: 0.9rem 1.1rem;
  border: 0;
  outline: 0;
  box-shadow: none;
  background: none;
  font: 0.82rem/1.55 var(--font-bill);
  white-space: pre;
  resize: none;
}

.tally { display: flex; align-items: center; gap: 0.4rem; font-size: 0.92rem; }
details { padding: 0 1.1rem; border: 0; font-size: 0.92rem; }
select { width: 10.2rem; font-size: 0.8rem; }
.listed { display: block; color: var(--muted-foreground); white-space: normal; }
select.unsure { border-color: var(--doubt); background-color: var(--doubt-wash); }

/* It's in the middle, so that its Undo doesn't come up under the pointer. */
.move-on {
  display: grid;
  justify-self: center;
  justify-items: center;
  gap: 0.7rem;
  width: min(30rem, 100%);
  padding: 1rem 1.4rem 1.2rem;
  text-align: center;
}

.move-on p { margin: 0; color: var(--muted-foreground); }
.move-on b { display: block; color: var(--foreground); font: 600 1.15rem/1.5 var(--font-heading); }

@media (max-width: 760px) {
  .intro, .bills { grid-template-columns: minmax(0, 1fr); }
}
