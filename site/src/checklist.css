.checks { padding-block: 0.25rem }
.check { display: flex; flex-wrap: wrap; gap: 0.6rem 1rem; align-items: center; padding-block: 0.85rem }
.check + .check { border-top: 1px solid var(--border) }
.item { display: flex; flex: 1 1 12rem; gap: 0.75rem; align-items: center; overflow-wrap: anywhere }
.note { flex-basis: 100% }
.note input { width: 100% }
.choices { display: grid; flex: 1 1 22rem; grid-template-columns: repeat(3, 1fr); gap: 0.4rem }

footer { align-items: center }
footer output { margin-inline-end: auto }
footer button { min-height: 3rem }
