.estimate { display: grid; grid-template-columns: minmax(0, 1fr); gap: 0.65rem; padding-top: 0.7rem; border-top: 1px solid var(--border); }
.estimate > * { margin: 0; }
.estimate > button { width: 100%; }
.length { display: grid; grid-template-columns: minmax(0, 1fr) auto minmax(0, 1fr) auto; align-items: center; gap: 0.5rem; }
