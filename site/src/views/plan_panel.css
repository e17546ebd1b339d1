.plan { display: grid; grid-template-columns: minmax(0, 1fr); gap: 0.5rem; padding-block: 0.7rem; outline: none; overflow-wrap: anywhere; }
header { display: flex; flex-wrap: wrap; align-items: center; gap: 0.2rem 0.9rem; }
h2, p { margin: 0; }
h2 { font-size: 1.2rem; }
.time-left { flex: auto; color: var(--muted-foreground); }
