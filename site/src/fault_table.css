.small-pictures :global(.item) { display: flex; gap: 0.6rem; align-items: center }
.small-pictures :global(.last-report) { display: grid; grid-template-columns: 5.2rem 1fr; gap: 0.4rem; place-items: start }

@media (min-width: 60rem) {
  .small-pictures :global(.last-report) { min-width: 17rem; padding-block: 0.4rem }
}
