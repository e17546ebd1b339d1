.desk { display: grid; grid-template-columns: 19rem minmax(0, 1fr); align-items: start; gap: 1.1rem; }
.lists { display: grid; gap: 1.1rem; }
.intake { display: flex; gap: 0.4rem; }
.intake button { flex: auto; }

@media (max-width: 54rem) {
  .desk { grid-template-columns: minmax(0, 1fr); }
  .lists { order: 1; }
}
