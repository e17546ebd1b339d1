h2, p { margin: 0; }
textarea { max-height: 11rem; font-family: ui-monospace, monospace; font-size: 0.85rem; white-space: pre; }
.rows { max-height: 38vh; overflow-y: auto; }
.rows:empty { display: none; }
li { flex-wrap: wrap; overflow-wrap: anywhere; }
select { width: auto; max-width: 100%; }
li > div:first-child { min-width: 11rem; }
li small { white-space: normal; }
li > .segmented { flex: none; }
