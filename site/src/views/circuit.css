.circuit {
  --dead: color-mix(in srgb, var(--muted-foreground) 55%, transparent);
  /* Wires meet each box at this height, and are this long. */
  --pin: 1.3rem;
  --lead: 0.6rem;
  display: flex;
  flex-wrap: wrap;
  align-content: start;
  row-gap: 0.7rem;
  padding: 0.7rem 0.4rem;
  border-radius: var(--radius);
  background: radial-gradient(var(--border) 1px, transparent 1px) 0 0 / 12px 12px, color-mix(in srgb, var(--primary) 3%, var(--paper));
}

.need { flex: 1 1 12rem; min-width: 0; }
h4 { margin: 0 0 0.3rem; padding-inline: 1.1rem; font: 600 0.78rem var(--font-sans); letter-spacing: 0.06em; text-transform: uppercase; color: var(--muted-foreground); }

/* The trunk runs through every need, level with its first way. */
ul {
  margin: 0;
  padding: 0 0.45rem;
  list-style: none;
  background:
    linear-gradient(var(--good), var(--good)) left var(--pin) / 0.45rem 2px no-repeat,
    linear-gradient(var(--good), var(--good)) right var(--pin) / 0.45rem 2px no-repeat;
}

ul:not(:has(.live)) { --good: var(--dead); }

.way { --wire: 2px dotted var(--dead); position: relative; margin: 0; padding: 0 var(--lead) 0.4rem; }
.way.live { --wire: 2px solid var(--good); }
.way:last-child { padding-bottom: 0; }

/* A lead goes from each side of a box to the rails. */
.way::before { content: ""; position: absolute; inset: var(--pin) 0 auto; border-top: var(--wire); }

/* The rails run down to the next way, and are lit if any way below them is. */
.way:not(:last-child)::after { content: ""; position: absolute; inset: var(--pin) 0 calc(-2px - var(--pin)); border-inline: 2px dotted var(--dead); pointer-events: none; }
.way:has(~ .live):not(:last-child)::after { border-inline: 2px solid var(--good); }

.box { position: relative; display: grid; gap: 1px; padding: 0.2rem 0.25rem 0.25rem; border: 1.5px dashed var(--dead); border-radius: 0.45rem; background: var(--paper); }
.live .box { border: 1.5px solid var(--good); }
.role, .reliance { padding-inline: 0.3rem; color: var(--muted-foreground); font-size: 0.75rem; }

.part { display: flex; align-items: center; gap: 0.3rem; padding: 0.12rem 0.3rem; border-radius: 0.3rem; font-size: 0.88rem; line-height: 1.25; text-align: start; }
.part > :global(svg) { flex: none; width: 0.95rem; height: 0.95rem; color: var(--tone, var(--good)); }
.label { flex: 1; overflow-wrap: anywhere; }
.part small { flex: 0 0 min-content; overflow-wrap: normal; color: var(--tone); font-size: 0.72rem; font-weight: 600; text-align: end; line-height: 1; }
.part:not(.is-sound) { background: color-mix(in srgb, var(--tone) 14%, var(--paper)); }
.is-broken { --tone: var(--bad); }
.is-critical, .is-covered_critical { --tone: var(--caution); }
.is-covered { --tone: var(--primary-text); }
.part.focus, .part[aria-pressed="true"] { box-shadow: 0 0 0 2px var(--tone, var(--primary)); font-weight: 600; }
button.part:hover { box-shadow: 0 0 0 1px var(--primary); }
