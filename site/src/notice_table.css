.noticed { display: flex; gap: 0.6rem; align-items: center }
.fate { height: auto; white-space: normal }
