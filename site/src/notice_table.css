.notices :global(.noticed) { display: flex; gap: 0.6rem; align-items: center }
.notices :global(.fate) { height: auto; white-space: normal }
