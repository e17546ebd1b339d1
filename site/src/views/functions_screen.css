.functions { display: flex; flex-wrap: wrap; gap: 1rem; }
.function { display: grid; grid-template: auto 1fr / minmax(0, 1fr); gap: 0.6rem; min-width: 0; }
.function header { display: flex; flex-wrap: wrap; align-items: center; gap: 0.2rem 0.5rem; }
h3 { margin: 0 0.5rem 0 0; font-size: 1.15rem; overflow-wrap: anywhere; }
header .ghost { margin-inline-start: auto; }
.count { color: var(--level); }

.pretending {
  position: fixed;
  z-index: 1;
  inset: auto 1rem 1rem;
  display: flex;
  align-items: center;
  gap: 0.7rem;
  width: fit-content;
  margin-inline: auto;
  padding: 0.5rem 0.6rem 0.5rem 1rem;
  border: 2px solid var(--primary);
  border-radius: var(--radius);
  background: var(--paper);
  box-shadow: 0 6px 24px #0004;
}
