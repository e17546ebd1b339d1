.priorities { max-width: 52rem; }
.rank { flex: 1; display: flex; align-items: center; gap: 0.2rem; min-width: 0; }
.words { flex: 1; display: flex; flex-wrap: wrap; align-items: baseline; gap: 0 0.8rem; min-width: 0; overflow-wrap: anywhere; }
