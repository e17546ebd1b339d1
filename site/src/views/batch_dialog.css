.defer-all { width: 100%; margin-bottom: 0.4rem; border: 1px solid var(--input); background: var(--paper); }
.defer-all:hover { border-color: var(--primary); }

.batch { max-width: none; grid-template-columns: minmax(0, 1fr); }
h2, p { margin: 0; }
small { display: block; }
.terms { display: flex; flex-wrap: wrap; gap: 0.6rem 1rem; }
.terms label:last-child { flex: 1 1 14rem; }
.ticked { margin-inline-end: auto; align-self: center; }
