.fields { display: grid; grid-template-columns: minmax(0, 1fr); gap: 0.65rem; }
.fields > * { margin: 0; }
.fields > button { width: 100%; }
.segmented { display: flex; width: 100%; }
.segmented button { flex: 1; padding-inline: 0.2rem; }
