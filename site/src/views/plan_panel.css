.plan { display: grid; grid-template-columns: minmax(0, 1fr); gap: 0.5rem; padding-block: 0.7rem; outline: none; overflow-wrap: anywhere; }
header { display: flex; flex-wrap: wrap; align-items: center; gap: 0.2rem 0.9rem; }
h2, p { margin: 0; }
h2 { font-size: 1.2rem; }
.time-left { flex: auto; color: var(--muted-foreground); }

.schedule { display: flex; flex-wrap: wrap; align-items: start; gap: 0.5rem 2rem; }
.schedule > * { flex: 1 1 24rem; min-width: 0; }
.repairs { display: grid; grid-template-columns: fit-content(8rem) auto minmax(0, 1fr); align-items: baseline; gap: 0.15rem 0.8rem; margin: 0; padding: 0; list-style: none; }
li { grid-column: 1 / -1; display: grid; grid-template-columns: subgrid; align-items: baseline; margin: 0; }
.link { justify-self: start; font-weight: 600; }
.length { white-space: nowrap; text-align: end; font-variant-numeric: tabular-nums; }

.work, .outcome { display: grid; grid-template-columns: minmax(0, 1fr); justify-items: start; gap: 0.3rem; }
.sum { font-weight: 600; }
.shortfall strong { color: var(--bad); font-weight: 600; }
