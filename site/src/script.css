section { display: grid; grid-template-columns: minmax(0, 1fr); gap: 0.35rem; padding-top: 0.5rem; border-top: 2px dashed #b9915a; outline: none; }
small { color: #6f5638; font: 0.75rem var(--font-sans); letter-spacing: 0; text-transform: none; }

section :global(ul) { gap: 0.25rem; }
section :global(li) { gap: 0; padding: 0; border: 0; background: none; box-shadow: none; }

.line { flex: 1; display: flex; align-items: center; gap: 0.25rem; min-width: 0; }
.line span { font-size: 1.2rem; }
.line input { padding-inline: 0.4rem; font-family: var(--font-heading); }
.line button { flex: none; color: inherit; }

.additions { display: flex; flex-wrap: wrap; gap: 0.25rem; }

.additions button {
  gap: 0.15rem;
  height: 2rem;
  min-height: 0;
  padding: 0 0.55rem 0 0.35rem;
  border: 1px solid #8a6a3c;
  border-radius: 1rem;
  background: none;
  color: inherit;
  font-size: 0.8rem;
}
