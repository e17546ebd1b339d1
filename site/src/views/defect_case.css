.case {
  display: grid;
  grid-template: "summary choices" auto "impacts choices" 1fr / minmax(0, 1fr) var(--side-width);
  align-items: start;
  gap: 0.7rem 1.1rem;
  overflow-wrap: anywhere;
}

.summary { grid-area: summary; display: grid; gap: 0.8rem; }
.choices { grid-area: choices; display: grid; grid-template-columns: minmax(0, 1fr); gap: 0.9rem; padding-top: 0.6rem; }
.impacts { grid-area: impacts; display: grid; grid-template-columns: minmax(0, 1fr); gap: 1.6rem; }

h2, h3, p { margin: 0; }
h2 { font-size: 1.35rem; outline: none; scroll-margin: 2rem; }
h3 { font-size: 0.9rem; }
.facts { color: var(--muted-foreground); }
section { padding-top: 0.7rem; border-top: 1px solid var(--border); font-size: 0.9rem; }

.history { margin: 0.3rem 0 0; padding: 0; list-style: none; }
.history li { margin: 0; padding: 0.15rem 0 0.15rem 0.7rem; border-inline-start: 2px solid var(--primary); color: var(--muted-foreground); }
.history strong { display: block; color: var(--foreground); font-weight: 500; }
.amendments { display: flex; flex-wrap: wrap; gap: 0.2rem 1rem; font-size: 0.9rem; }

@media (max-width: 62rem) {
  .case { grid-template: "summary" "choices" "impacts" / minmax(0, 1fr); }
}
