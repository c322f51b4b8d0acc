.item { display: flex; gap: 0.6rem; align-items: center }
.last-report { display: grid; grid-template-columns: 5.2rem 1fr; gap: 0.4rem; place-items: start }
