/* The ticket takes its height from the canvas beside it, and a long story scrolls. */
aside {
  flex: 1;
  contain: size;
  display: flex;
  flex-direction: column;
  padding: 0.8rem 0.9rem 1.2rem;
  border-radius: 8px 8px 0 0;
  background: linear-gradient(#fff6df, #f6e5bd);
  color: #38261c;
  color-scheme: light;
  font-family: var(--font-heading);
  mask: conic-gradient(from 135deg at 50% calc(100% - 8px), transparent 90deg, #000 0) 0 0 / 16px 100%;
}

h3 {
  margin: 0;
  padding-bottom: 0.5rem;
  border-bottom: 3px double #b9915a;
  color: #9c2f3a;
  font-size: 0.8rem;
  letter-spacing: 0.08em;
  text-align: center;
  text-transform: uppercase;
}

p { margin: 0; }
ol { margin: 0; padding: 0; list-style: none; }

.paper { flex: 1; min-height: 0; overflow-y: auto; scrollbar-width: thin; }
.blank { padding: 1.25rem 0.5rem; color: #6f5638; font-size: 1rem; font-style: italic; text-align: center; }
.tip { padding: 0.75rem; border: 1px dashed #b9915a; border-radius: 6px; font-size: 1.05rem; line-height: 1.35; }
.last-line { padding: 0.5rem 0; font-size: 1.1rem; font-style: italic; line-height: 1.2; text-align: center; }

li {
  display: grid;
  grid-template-columns: 2.2rem 1fr;
  margin: 0.5rem 0 0;
  font-size: 0.95rem;
  line-height: 1.2;
}

.picture { grid-row: span 2; font-size: 1.4rem; }
small { color: #1f6b55; font: 700 0.66rem / 1.3 var(--font-sans); letter-spacing: 0.06em; }
.words { overflow-wrap: anywhere; white-space: pre-wrap; }
.muddled small { color: #b02a35; }
.muddled .words { font-style: italic; }

.verdict {
  display: grid;
  justify-items: center;
  gap: 0.5rem;
  padding-top: 0.8rem;
  border-top: 2px dashed #b9915a;
  font-size: 0.95rem;
  line-height: 1.25;
  text-align: center;
}

strong {
  padding: 0.1rem 0.7rem;
  border: 3px double;
  border-radius: 6px;
  color: #b02a35;
  font-size: 1.2rem;
  rotate: -3deg;
}

.won strong { color: #1f6b55; }
button { border: 1px solid #8a6a3c; background: none; color: inherit; font-family: var(--font-sans); }
button.next { border-color: #1f6b55; background: #1f6b55; color: #fff; }

@media (prefers-reduced-motion: no-preference) {
  li { animation: print 0.5s steps(14); }
  strong { animation: stamp 0.25s ease-in; }
}

@keyframes print { from { clip-path: inset(0 100% 0 0); } to { clip-path: inset(0); } }
@keyframes stamp { from { scale: 2; opacity: 0; } }

@media (max-width: 60rem) {
  aside { flex: auto; min-height: 0; contain: none; max-height: 34rem; }
}

/* There's room for only a few lines, so a verdict comes first, and the story scrolls below it. */
@media (max-height: 30rem) and (min-width: 40rem) {
  aside { padding: 0.4rem 0.6rem 0.7rem; overflow-y: auto; scrollbar-width: thin; }
  aside:has(.verdict) .paper { flex: none; }
  [role="status"] { order: -1; }
  h3 { padding-bottom: 0.2rem; font-size: 0.7rem; }
  .blank { display: none; }
  .tip { padding: 0.4rem 0; border: 0; font-size: 0.9rem; }
  .verdict { gap: 0.35rem; padding: 0.2rem 0 0.6rem; border: 0; font-size: 0.85rem; }
  strong { font-size: 1rem; }
}
