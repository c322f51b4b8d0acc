.crossing-card { overflow: clip; padding: 0 }
.contents { padding: 1.1rem }

/* This is painted like a station's nameboard, by day and by night. */
.nameboard {
  display: flex;
  gap: 1rem;
  align-items: center;
  justify-content: space-between;
  padding: 0.8rem 1.1rem;
  background: #1f4468;
  color: #fff;
  outline-offset: -4px;
  overflow-wrap: anywhere;
  text-decoration: none;
}
.nameboard:is(:hover, :focus-visible) { background: #295783; outline-color: #fff }
.nameboard h2 { margin: 0; color: inherit; font: 700 1.35rem/1.3 var(--font-heading) }
.nameboard small { color: #d3e0ee }

.shelf { --picture-size: 2.65rem; display: flex; flex-wrap: wrap; gap: 0.7rem; padding: 0; list-style: none }
.shelf li { position: relative; display: flex; margin: 0 }
.shelf :global(.stamp) {
  position: absolute;
  inset-block-start: -0.55rem;
  inset-inline-end: -0.55rem;
  border-radius: 50%;
  box-shadow: 0 0 0 2px var(--card);
  scale: 0.8;
}
.shelf :global(.stamp + .stamp) { inset-block: auto -0.55rem }
