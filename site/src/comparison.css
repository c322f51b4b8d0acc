.tally { display: grid; grid-template-columns: repeat(4, 1fr) }
.tally > div { display: grid; align-content: space-between }

.group { display: grid; gap: 0.75rem; border-inline-start: 5px solid var(--tone); break-inside: avoid }
.group > header { margin: 0; display: flex; flex-wrap: nowrap; gap: 0.75rem; align-items: start; justify-content: start }

ul {
  display: grid;
  grid-template-columns: repeat(auto-fill, minmax(9.5rem, 1fr));
  gap: 0.75rem;
  padding: 0;
  list-style: none;
}

li { display: flex; flex-wrap: wrap; gap: 0.5rem 1.5rem; align-items: start; margin: 0 }
.detailed { grid-column: 1 / -1; padding-top: 0.75rem; border-top: 1px solid var(--border) }
.item { display: flex; flex: 1 1 17rem; gap: 0.75rem; align-items: center; overflow-wrap: anywhere }
.marks { display: grid; flex: 1 1 20rem; grid-template-columns: 1fr 1fr; gap: 1rem }
.marks > div { display: block; overflow-wrap: anywhere }
.marks dd { margin: 0 }

/* A notice spans both columns, so that it isn't read as the mark of the keeper above it. */
.marks > .left-open { display: flex; grid-column: 1 / -1; gap: 0.6rem }
