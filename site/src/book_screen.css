.legend { display: flex; flex-wrap: wrap; gap: 0.5rem 1.25rem; font-size: 0.9em }
.legend > span, .entry { display: inline-flex; gap: 0.4rem; align-items: center }
.entry { position: relative }
.item-heading { --picture-size: 1.6rem; display: grid; gap: 0.2rem; padding-block: 0.3rem }

@media (max-width: 40rem) {
  .book :global(:is(th, td)) { padding-inline: 0.2rem; white-space: normal }
  .entry { flex-direction: column; gap: 0.1rem }
}
