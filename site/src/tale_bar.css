.tale-bar { display: flex; flex-wrap: wrap; gap: 0.4rem; }
p { width: 100%; margin: 0; color: var(--dim); font-size: 0.8rem; line-height: 1.25; }
b { color: var(--gold); }
b.ready { color: var(--mint); }
