.editor { display: grid; grid-template-columns: minmax(0, 1fr); gap: 0.8rem; }
h2, p { margin: 0; }
.basics { display: grid; grid-template-columns: minmax(0, 1fr) 9rem; gap: 0.8rem; }

.need { display: grid; grid-template-columns: minmax(0, 1fr); gap: 0.45rem; padding: 0.7rem; border: 1px solid var(--border); border-inline-start: 3px solid var(--primary); border-radius: var(--radius); }
.heading { display: flex; align-items: center; gap: 0.4rem; }
.heading input { flex: 0 1 18rem; min-width: 0; margin-inline-end: auto; font-weight: 600; }
.way { display: grid; grid-template-columns: 6.5rem minmax(0, 3fr) minmax(0, 2fr) auto; align-items: start; gap: 0.4rem; }
.way > * { min-width: 0; }

.preview { padding: 0.5rem 0.8rem; border-radius: var(--radius); background: var(--level-wash); color: var(--level); font-weight: 600; }

@media (max-width: 44rem) {
  .way { grid-template-columns: minmax(0, 1fr) auto; padding-top: 0.45rem; border-top: 1px solid var(--border); }
  .parts, .note { order: 1; grid-column: 1 / -1; }
}
