/* Like the ticket, it takes its height from the canvas beside it. */
.desk {
  flex: 1;
  contain: size;
  display: flex;
  flex-direction: column;
  gap: 0.6rem;
  padding: 0.7rem;
  overflow-y: auto;
  border-radius: 8px;
  outline: none;
  background: linear-gradient(#fff6df, #f6e5bd);
  color: #38261c;
  color-scheme: light;
  scrollbar-width: thin;
}

.desk > :global(*) { flex: none; }

.desk :global(h3) { margin: 0; color: #9c2f3a; font-size: 0.8rem; letter-spacing: 0.08em; text-transform: uppercase; }
.desk :global(p) { margin: 0; color: #6f5638; font: italic 0.95rem / 1.25 var(--font-heading); }
.desk :global(:is(input, select)) { width: 100%; min-width: 0; border-color: #8a6a3c; background-color: #fffdf5; color: inherit; }

/* What an empty field shows is only a suggestion, so it mustn't look typed. */
.desk :global(input::placeholder) { color: #7d7466; font-style: italic; font-weight: 400; }
.desk :global(input:placeholder-shown) { border-style: dashed; }

form button { align-self: end; border: 1px solid #8a6a3c; background: none; color: inherit; }
label { gap: 0; margin: 0; font-size: 0.75rem; }

.heading { display: grid; gap: 0.35rem; }
.heading label { display: flex; align-items: center; gap: 0.5rem; }
.heading span { flex: 0 0 1.65rem; }
.heading input { font: 700 1rem var(--font-heading); }
.heading form { align-items: center; gap: 0.5rem; }
.heading small { flex: 1; margin: 0; color: #6f5638; font-size: 0.7rem; line-height: 1.2; }
.heading .figure { flex: none; }
.heading .figure input { width: 3rem; padding-inline: 0; text-align: center; }

.tray { display: grid; grid-template-columns: repeat(auto-fill, minmax(2.1rem, 1fr)); gap: 3px; }

.tile {
  position: relative;
  display: flex;
  align-items: center;
  justify-content: center;
  aspect-ratio: 1;
  border: 2px dashed transparent;
  border-radius: 50%;
  font-size: 1.25rem;
  line-height: 1;
}

.tile input { position: absolute; inset: 0; height: 100%; margin: 0; opacity: 0; cursor: pointer; }
.tile:hover { border-color: #b9915a; }
.tile.hung { border: 2px solid #8a5a1f; background: #ffdb85; }
.tile:has(:checked) { border-color: #1f6b55; background: var(--mint); }
.tile:has(:focus-visible) { outline: 2px solid #1f6b55; outline-offset: 1px; }

form { display: flex; flex-flow: row wrap; align-items: end; gap: 0.2rem 0.35rem; margin: 0; }
form h3, form .brakes { flex: 1 0 100%; }
form label { flex: 1 1 3rem; }
form :global(:is(input, select)) { font-size: 0.9rem; }

@media (max-width: 60rem) {
  .desk { flex: auto; min-height: 0; contain: none; }
}

@media (max-height: 30rem) and (min-width: 40rem) {
  .desk { contain: size; gap: 0.4rem; padding: 0.4rem; }

  /* Title and Gold share a row, so that a piece's place stays in sight. */
  .heading { grid-template-columns: minmax(0, 1fr) auto; }
  .heading label { gap: 0.2rem; }
  .heading small { display: none; }
  .title input { padding-inline: 0.4rem; }
}
