.checks { padding-block: 0.25rem }
.check { display: flex; flex-wrap: wrap; gap: 0.6rem 1rem; align-items: center; padding-block: 0.85rem }
.check + .check { border-top: 1px solid var(--border) }
.item { display: flex; flex: 1 1 12rem; gap: 0.75rem; align-items: center; overflow-wrap: anywhere }
.note { flex-basis: 100% }
.note input { width: 100% }
.choices { display: grid; flex: 1 1 22rem; grid-template-columns: repeat(3, 1fr); gap: 0.4rem }

/* These are large, for a thumb at night. The radio button itself covers its label, unseen. */
.choice {
  position: relative;
  display: flex;
  align-items: center;
  justify-content: center;
  width: auto;
  min-height: 3rem;
  border: 1px solid var(--input);
  border-radius: var(--radius);
}
.choice input { position: absolute; inset: 0; width: 100%; height: 100%; margin: 0; opacity: 0; cursor: pointer }
.choice:not(:has(:checked)) :global(.condition) { color: var(--muted-foreground) }
.choice:has(:checked) { border-color: var(--tone); background: var(--tone) }
.choice:has(:checked) :global(.condition) { color: var(--card) }
.choice:has(:focus-visible) { outline: 2px solid var(--ring); outline-offset: 2px }

footer { align-items: center }
footer output { margin-inline-end: auto }
footer button { min-height: 3rem }
