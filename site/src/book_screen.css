.legend { display: flex; flex-wrap: wrap; gap: 0.5rem 1.25rem; font-size: 0.9em }
.legend > span, .entry { display: inline-flex; gap: 0.4rem; align-items: center }
