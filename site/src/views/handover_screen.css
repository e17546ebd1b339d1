.handover { display: grid; grid-template-columns: minmax(0, 52rem) 21rem; justify-content: center; align-items: start; gap: 1.1rem; }
aside { position: sticky; top: 1rem; }
.row { --gap: 0.4rem; }

.sheet { display: grid; gap: 1.1rem; padding: clamp(1rem, 4vw, 2.5rem); overflow-wrap: anywhere; }
header small { color: var(--muted-foreground); font-weight: 600; letter-spacing: 0.1em; text-transform: uppercase; }
h2 { margin: 0; font-size: 1.8rem; }
h3 { margin: 0 0 0.4rem; padding-bottom: 0.25rem; border-bottom: 1px solid var(--border); font-size: 1.05rem; break-after: avoid; }
.headline { margin: 0; padding: 0.7rem 1rem; border-inline-start: 4px solid var(--level); background: var(--level-wash); font-size: 1.1rem; font-weight: 600; }
.handover-restrictions { padding: 0.7rem 1rem; border: 2px solid var(--level); border-radius: var(--radius); font-size: 1.1rem; }

ul { display: grid; gap: 0.3rem; margin: 0; padding: 0; list-style: none; }
li { position: relative; margin: 0; padding-inline-start: 1.3rem; white-space: pre-line; break-inside: avoid; }
li::before { content: "–"; position: absolute; inset-inline-start: 0.1rem; color: var(--muted-foreground); }
.flagged::before { content: "▲" / "Warning:"; top: 0.2em; color: var(--bad); font-size: 0.8em; }
.flagged strong { color: var(--bad); }

@media (max-width: 54rem) {
  .handover { grid-template-columns: minmax(0, 1fr); }
  aside { position: static; }
}

@media print {
  .handover { display: block; }
  .sheet { padding: 0; border: 0; font-size: 10pt; }
  aside { display: none; }
}
