h2, h3, p { margin: 0; }
section { padding-top: 0.9rem; border-top: 1px solid var(--border); }

.example { display: flex; flex-wrap: wrap; align-items: baseline; gap: 0 1.2rem; margin-block: -0.35rem; font-size: 0.93rem; }
.example p { margin-inline-end: auto; color: var(--muted-foreground); }
.example strong { color: var(--foreground); }

@media print {
  .example { display: none; }
}
