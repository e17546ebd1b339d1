.outlook { display: grid; gap: 0.25rem; overflow-x: auto; }
.line { display: grid; grid-template-columns: 15.5rem repeat(14, minmax(2.6rem, 1fr)); align-items: center; gap: 3px; }
.line > button { justify-self: start; justify-content: start; white-space: normal; text-align: start; }
.line > :first-child { overflow-wrap: anywhere; }
h3 { margin: 0.6rem 0 0.1rem; color: var(--muted-foreground); font: 600 0.78rem var(--font-sans); letter-spacing: 0.06em; text-transform: uppercase; }
p { margin: 0; }

.dates span { display: grid; font-weight: 600; line-height: 1.2; text-align: center; }
.dates small { color: var(--muted-foreground); font-weight: 400; }
.night { padding: 0.2rem; border-radius: 4px; background: color-mix(in srgb, var(--level) 15%, var(--paper)); color: var(--level); font-weight: 600; text-align: center; }

.bar { grid-row: 1; grid-column-start: 2; height: 1.45rem; border-inline-end: 3px solid var(--primary); border-radius: 4px; background: color-mix(in srgb, var(--primary) 22%, var(--paper)); }
.bar.covered { background: repeating-linear-gradient(135deg, color-mix(in srgb, var(--primary) 26%, var(--paper)) 0 6px, color-mix(in srgb, var(--primary) 10%, var(--paper)) 6px 12px); }
.caption { grid-row: 1; grid-column-end: span 6; padding-inline: 0.5rem; }
.caption.inside { grid-column: 2 / span 8; }
.caption strong { color: var(--caution); }
.line > button { grid-area: 1 / 1; }

/* On a phone, each label has a row of its own above the nights. */
@media (max-width: 62rem) {
  .line { grid-template-columns: 0 repeat(14, minmax(0, 1fr)); gap: 1px; font-size: 0.85rem; }
  .line > :first-child { grid-area: 1 / 1 / auto / -1; }
  .line > :nth-child(2) { grid-column-start: 2; }
  .dates small { display: none; }
  .night { padding-inline: 0; }
  .bar { grid-row: 2; }
  .caption, .caption.inside { grid-area: 3 / 2 / auto / -1; padding: 0; }
}
