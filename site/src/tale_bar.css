.tale-bar { display: flex; flex-wrap: wrap; gap: 0.4rem; }

.share { flex: 1; height: auto; padding: 0 0.5rem; border: 2px solid var(--mint); border-radius: 12px; background: none; color: var(--mint); }
.share:enabled:hover { background: var(--plum); }
.share:disabled { border-color: var(--edge); color: var(--dim); }

p { width: 100%; margin: 0; color: var(--dim); font-size: 0.8rem; line-height: 1.25; }
b { color: var(--gold); }
b.ready { color: var(--mint); }
