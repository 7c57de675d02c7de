.more {
  height: 2.35rem;
  min-height: 0;
  padding: 0 0.8rem;
  border: 2px solid var(--edge);
  border-radius: 1.5rem;
  background: var(--plum);
  box-shadow: none;
  color: var(--cream);
  font-weight: 700;
}

.more.current { border-color: var(--gold); background: var(--cream); color: var(--night); }

.shelf { width: min(50rem, 100vw - 2rem); max-width: none; }
header { display: flex; flex-wrap: wrap; align-items: center; gap: 0.5rem; }
h2 { margin: 0 auto 0 0; color: var(--gold); font-size: 1.5rem; }
h2 small { color: var(--dim); font: 0.8rem var(--font-sans); }

header button:not(.primary, .ghost) { border: 2px solid var(--edge); background: var(--night); color: var(--cream); }

.rows { display: grid; grid-template-columns: repeat(auto-fit, minmax(17rem, 1fr)); gap: 1rem 2rem; outline: none; }

h3 {
  margin: 0;
  padding-bottom: 0.4rem;
  border-bottom: 3px double #b9915a;
  font-size: 0.8rem;
  letter-spacing: 0.08em;
  text-transform: uppercase;
}

p { margin: 0.75rem 0; color: var(--dim); }
ul { margin: 0; padding: 0; list-style: none; }
li { display: grid; grid-template-columns: minmax(0, 1fr) auto; align-items: center; gap: 0.25rem; margin: 0.4rem 0 0; }

.book {
  display: grid;
  grid-template: "title mark" "scenes mark" / minmax(0, 1fr) auto;
  align-items: center;
  gap: 0 0.5rem;
  min-height: 3rem;
  padding: 0.3rem 0.6rem;
  border: 2px solid transparent;
  border-radius: 10px;
  background: var(--night);
  text-align: start;
}

.book:hover { border-color: var(--edge); }
.book[aria-current="true"] { border-color: var(--gold); }
.book b { font: 700 1rem var(--font-heading); overflow-wrap: anywhere; }
.mark { grid-area: mark; }
.badge { background: var(--edge); color: var(--cream); }
.badge.success { background: var(--mint); color: var(--night); }
.mark :global(.medal) { position: static; display: block; scale: 1.3; }

@media (max-height: 30rem) and (min-width: 40rem) {
  .more { height: 2rem; padding: 0 0.6rem; }
}
