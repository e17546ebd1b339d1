.work-ends { display: flex; flex-flow: row wrap; align-items: center; justify-content: end; gap: 0.2rem 0.5rem; }
.work-ends > * { align-self: center; margin: 0; }
label { display: flex; align-items: center; gap: 0.5rem; white-space: nowrap; }
input { width: auto; }
p { flex-basis: 100%; text-align: end; }
