.masthead {
  position: relative;
  isolation: isolate;
  display: grid;
  grid-template-columns: 1fr auto;
  gap: 0.6rem 1rem;
  padding: 1rem var(--gutter) 0;
  color: #f6f1ff;
  background:
    radial-gradient(ellipse 34rem 8rem at calc(100% - 26rem) 100%, #f7954fcc, #c9557355 55%, transparent),
    linear-gradient(#151538, #2f2660);
}

.masthead.night { background: linear-gradient(#090a1c, #232052); }

h1 { margin: 0; font-size: 1.6rem; line-height: 1.15; }
p { margin: 0; }
.name p, small { color: #d3cbf0; }
.countdown { display: grid; align-content: start; text-align: end; font-variant-numeric: tabular-nums; }

.mountain { position: absolute; z-index: -1; inset: auto 13rem 0 auto; height: 100%; max-height: 8rem; }
.stars { fill: white; opacity: 0.25; }
.night .stars { opacity: 0.9; }
.sun { fill: #ffe2a3; filter: drop-shadow(0 0 8px #ffb35c); }
.night .sun { display: none; }
.far { fill: #47306b; }
.near { fill: #171431; }
.dome { fill: #ece7f7; }
.slit { fill: #171431; }

@media (max-width: 68rem) {
  .mountain { display: none; }
}

@media (max-width: 44rem) {
  .masthead { grid-template-columns: 1fr; gap: 0.2rem; }
  .countdown { display: flex; align-items: baseline; gap: 0.5rem; }
}

@media print {
  .masthead { display: none; }
}
