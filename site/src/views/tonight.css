.tonight {
  display: flex;
  flex-wrap: wrap;
  gap: 0.6rem;
  margin: 0;
  padding: 0;
  list-style: none;
}

.tile {
  flex: 1 1 12rem;
  display: grid;
  gap: 0.15rem;
  margin: 0;
  overflow-wrap: anywhere;
  padding: 0.55rem 0.8rem;
  border: 1px solid var(--level-edge);
  border-radius: var(--radius);
  background: var(--level-wash);
}

.reading { white-space: nowrap; display: flex; align-items: center; gap: 0.5rem; }
.count { color: var(--level); font-weight: 600; }
small { margin-inline-start: auto; color: var(--muted-foreground); }

.lamps { display: inline-flex; gap: 3px; }
.lamps i { width: 0.7rem; height: 0.7rem; border: 1.5px dashed var(--level); border-radius: 50%; }
.lamps i:first-child { border-radius: 2px; }
.lamps .lit { border-style: solid; background: var(--level); }

@media (max-width: 44rem) {
  .tonight { gap: 0.25rem; }
  .tile { flex-basis: 100%; display: flex; justify-content: space-between; gap: 0.5rem; padding: 0.25rem 0.6rem; font-size: 0.9rem; }
  .reading { flex: none; }
}
