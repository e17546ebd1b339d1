@import "stet/look";

@palette { color: #5546c8 }

:root {
  --font-size: 15px;
  --font-heading: "Iowan Old Style", "Palatino Linotype", Palatino, Charter, Georgia, serif;
  --gutter: clamp(0.8rem, 2vw, 1.75rem);
  --good: light-dark(#0b7358, #5bd6ae);
  --bad: light-dark(#bd2438, #ff8f9b);
  --caution: light-dark(#935600, #f5be62);
  --paper: light-dark(#ffffff, #1b1a2b);
}

body { background: light-dark(#f5f4f9, #11101c); }
main { max-width: 110rem; margin-inline: auto; display: grid; grid-template-columns: minmax(0, 1fr); gap: 1rem; padding: 1rem var(--gutter) 3rem; }

/* An element with one of these classes gives its color to everything inside it. */
.level-ready { --level: var(--good); }
.level-short, .level-lost { --level: var(--bad); }

.level-ready, .level-short, .level-lost {
  --level-wash: color-mix(in srgb, var(--level) 7%, var(--paper));
  --level-edge: color-mix(in srgb, var(--level) 35%, var(--paper));
}

.panel { padding: 1.1rem 1.25rem; border: 1px solid var(--border); border-radius: calc(var(--radius) * 1.4); background: var(--paper); }
.ticket { font-weight: 600; font-variant-numeric: tabular-nums; color: var(--foreground); }

/* A labelled widget, which can't go inside a <label>. */
.field { display: grid; grid-template-columns: minmax(0, 1fr); gap: 0.3rem; }
.field > span:first-child { font-weight: 500; }

.screen-header { display: flex; flex-wrap: wrap; align-items: center; justify-content: space-between; gap: 0.5rem 1rem; }
.screen-header h2 { margin: 0; font-size: 1.35rem; }
.screen-header p { margin: 0; color: var(--muted-foreground); }

dialog.wide-dialog { width: min(58rem, 100vw - 1rem); max-width: none; }

/* The table of defects to defer wraps to fit a phone, and a toast may name hundreds of them. */
.batch .wrap { min-width: 0; overflow-wrap: anywhere; }
.toast { max-height: 45dvh; overflow-y: auto; align-items: safe center; }

:root:has(:modal) { overflow: hidden; }

@media print {
  body { background: none; }
  main { display: block; padding: 0; }
}
