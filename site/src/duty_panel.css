.duty { display: flex; flex-wrap: wrap; gap: 0.75rem; align-items: center }
.duty > hgroup { flex: 999 1 13rem }
.duty h3 { font-size: 1.1rem; overflow-wrap: anywhere }
.duty > .primary { flex: 1 1 auto; height: auto; min-height: 2.75rem; padding-block: 0.4rem; white-space: normal; overflow-wrap: anywhere }

.sides {
  display: grid;
  grid-template-columns: repeat(auto-fit, minmax(min(100%, 17rem), 1fr));
  gap: 0.5rem;
  width: 100%;
  padding: 0;
  list-style: none;
}

.sides li {
  display: flex;
  gap: 0.75rem;
  align-items: center;
  margin: 0;
  padding: 0.5rem 0.75rem;
  border: 1px solid var(--border);
  border-radius: var(--radius);
}

.sides li > div { display: grid; flex: 1; overflow-wrap: anywhere }
