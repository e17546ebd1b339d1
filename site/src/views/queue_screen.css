.desk { --side-width: clamp(17.5rem, 20vw, 20rem); display: grid; grid-template-columns: var(--side-width) minmax(0, 1fr); align-items: start; gap: 1.1rem; }
.lists { display: grid; gap: 1.1rem; }
.intake { display: flex; gap: 0.4rem; }
.intake button { flex: auto; padding-inline: 0.5rem; border: 1px solid var(--input); background: var(--paper); }
.intake button:hover { border-color: var(--primary); }

@media (max-width: 54rem) {
  .desk { grid-template-columns: minmax(0, 1fr); }
  .lists { order: 1; }
}
