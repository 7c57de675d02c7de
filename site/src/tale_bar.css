.tale-bar { display: flex; gap: 0.4rem; }

.share { flex: 1; height: auto; min-height: 2.35rem; padding: 0 0.5rem; border: 2px solid var(--mint); border-radius: 12px; background: none; color: var(--mint); }
.share:enabled:hover { background: var(--plum); }
.share:disabled { border-color: var(--edge); color: var(--dim); }

p { margin: 0; color: var(--dim); font-size: 0.8rem; line-height: 1.25; }
b { color: var(--gold); }
b.ready { color: var(--mint); }

/* On a phone held sideways, the bar takes the place of the fair's name, and leaves the ticket room. */
@media (max-height: 30rem) and (min-width: 50rem) {
  .tale-bar { position: absolute; top: 0.25rem; left: 0.5rem; height: 2rem; }
  .tale-bar .group button { height: auto; }
  .share { min-height: 0; }
}
