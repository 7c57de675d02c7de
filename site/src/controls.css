.controls { grid-area: controls; display: flex; flex-wrap: wrap; align-items: center; gap: 0.5rem 0.75rem; }

.go {
  width: 7.5rem;
  height: 2.75rem;
  border: 0;
  border-radius: 1.5rem;
  background: var(--gold);
  box-shadow: 0 3px 0 #b9791a;
  color: var(--night);
  font: 700 1.25rem var(--font-heading);
}

.go:hover { background: #ffdb85; }

.tally { display: grid; margin: 0 0 0 auto; line-height: 1.25; text-align: right; }
.tally small { color: var(--dim); }
.hint-rails { margin-right: 0.1rem; padding-right: 0.35rem; border-right: 1px solid var(--dim); color: var(--dim); font-size: 0.8rem; }

@media (max-height: 30rem) and (min-width: 40rem) {
  .controls { gap: 0.35rem; }
  .go { order: -1; height: 2.25rem; min-height: 0; }
  .tally { order: -1; }
  .arranging { flex-wrap: nowrap; }
  .arranging .tally { order: 0; white-space: nowrap; }
  .arranging .group button { padding: 0 0.25rem; }
}
