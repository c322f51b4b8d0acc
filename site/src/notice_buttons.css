.raise { width: 100%; min-height: 3rem }
.pairs { display: grid; grid-template-columns: 1fr 1fr; gap: 0.4rem; width: 100% }
.item { --tone: var(--primary); gap: 0.5rem; justify-content: start; padding: 0.35rem 0.5rem; overflow-wrap: anywhere }
.item:has(:checked) { color: var(--primary-foreground) }
