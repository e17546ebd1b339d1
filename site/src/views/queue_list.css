h2 { display: flex; align-items: center; gap: 0.5rem; margin: 0 0 0.4rem; font-size: 1.05rem; }
p { margin: 0; }
.hint { margin-bottom: 0.4rem; color: var(--muted-foreground); font-size: 0.85rem; }
ul { display: grid; gap: 0.3rem; margin: 0; padding: 0; list-style: none; }
li { margin: 0; min-width: 0; }

.entry {
  display: grid;
  grid-template-columns: minmax(0, 1fr);
  gap: 0.05rem;
  width: 100%;
  padding: 0.45rem 0.7rem;
  border: 1px solid var(--border);
  border-radius: var(--radius);
  background: var(--paper);
  text-align: start;
  overflow-wrap: anywhere;
}

.entry:hover { border-color: var(--primary); }
.entry[aria-current] { border-color: var(--primary); box-shadow: inset 4px 0 var(--primary), 0 0 0 1px var(--primary); }
.top { display: flex; align-items: start; justify-content: space-between; gap: 0.5rem; }
.top .badge { flex: none; }
small { color: var(--muted-foreground); }
.state span { white-space: nowrap; }
.returned { color: var(--caution); font-weight: 600; }

li:has(.done) .entry { border-end-start-radius: 0; border-end-end-radius: 0; }
.done { width: 100%; border-top: 0; border-start-start-radius: 0; border-start-end-radius: 0; color: var(--good); }
