section { grid-area: playbill; display: flex; flex-wrap: wrap; align-items: center; gap: 0.4rem 1.25rem; }
h2 { margin: 0; font-size: 1.3rem; overflow-wrap: anywhere; }
ol { display: flex; min-height: 1.8rem; flex-wrap: wrap; gap: 0.3rem 0.9rem; margin: 0; padding: 0; list-style: none; }
p { margin: 0; color: var(--dim); font-size: 0.8rem; }

li {
  position: relative;
  display: flex;
  align-items: center;
  gap: 0.3rem;
  margin: 0;
  padding: 0.15rem 0.6rem 0.15rem 0.45rem;
  border-radius: 1rem;
  background: var(--plum);
  font-size: 0.8rem;
  transition: background-color 0.3s;
}

li span { font-size: 1.05rem; }
li:not(:last-child)::after { content: "›" / ""; position: absolute; right: -0.6rem; color: var(--dim); font-size: 1rem; }
.told { background: var(--mint); color: var(--night); }
.missed { background: #a32733; }
.missed b { text-decoration: line-through; }

@media (max-height: 30rem) and (min-width: 40rem) {
  section { display: contents; }
  h2 { grid-area: title; font-size: 0.95rem; }
  h2.arranging { display: none; }
  ol, p { grid-area: beats; min-height: 1.3rem; }
  li { padding-block: 0; font-size: 0.75rem; }
  li span { font-size: 0.9rem; }
}
