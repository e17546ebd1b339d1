h3, p { margin: 0; }

.answer {
  display: flex;
  gap: 0.8rem;
  padding: 0.85rem 1rem;
  border: 1px solid var(--level-edge);
  border-radius: var(--radius);
  background: var(--level-wash);
}

.question { --level: var(--foreground); --level-edge: var(--border); --level-wash: transparent; }
.answer > :global(svg) { flex: none; width: 1.8rem; height: 1.8rem; color: var(--level); }
.answer > div { display: grid; gap: 0.25rem; }
.answer h3 { color: var(--level); font-size: 1.45rem; line-height: 1.2; }
.advice { color: var(--muted-foreground); }

.working { display: grid; grid-template-columns: minmax(0, 1fr); gap: 0.7rem; }
.working h3 { font-size: 1.15rem; }
.working h3 small { margin-inline-start: 0.6rem; color: var(--muted-foreground); font: 0.9rem var(--font-sans); }

.ladder { display: grid; grid-template-columns: repeat(3, 1fr); margin: 0; padding: 0; list-style: none; }

/* Each step is an arrow that points at the next. */
.ladder li {
  display: grid;
  align-content: start;
  margin: 0 -0.5rem 0 0;
  padding: 0.45rem 1rem 0.45rem 1.4rem;
  background: color-mix(in srgb, var(--level) 13%, var(--paper));
  clip-path: polygon(0 0, calc(100% - 0.7rem) 0, 100% 50%, calc(100% - 0.7rem) 100%, 0 100%, 0.7rem 50%);
}

.ladder li:first-child { padding-left: 0.8rem; clip-path: polygon(0 0, calc(100% - 0.7rem) 0, 100% 50%, calc(100% - 0.7rem) 100%, 0 100%); }
.ladder li:last-child { margin: 0; }
.reading { display: flex; flex-wrap: wrap; align-items: center; gap: 0 0.5rem; color: var(--level); }
.critical strong { color: var(--caution); }

@media (max-width: 44rem) {
  .working h3 small { display: block; margin: 0; }
  .ladder { grid-template-columns: 1fr; gap: 2px; }
  .ladder li:nth-child(n) { display: flex; justify-content: space-between; align-items: center; margin: 0; padding: 0.3rem 0.7rem; clip-path: none; }
}
