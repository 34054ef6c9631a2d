header .lead { flex: 1 1 16rem; }
section { display: grid; grid-template-columns: minmax(0, 1fr); gap: .4rem; }
h2 { margin: .5rem 0 0; font-size: 1.125rem; break-after: avoid; }
h2 small { font: 400 .875rem var(--font-sans); color: var(--muted-foreground); }
.easel > div { min-width: calc(var(--knots) * 6px); max-width: calc(var(--knots) * 16px); }
text { font-size: .75px; text-anchor: end; fill: var(--muted-foreground); }
ol { margin: 0; padding: 0; list-style: none; font-size: .8125rem; }
li { display: flex; gap: .6rem; align-items: baseline; margin: 0; padding: .1rem .25rem; break-inside: avoid; }
li:nth-child(odd) { background: color-mix(in srgb, var(--wall) 40%, transparent); }
li > span:first-child { flex: 0 0 3.6rem; font-weight: 600; font-variant-numeric: tabular-nums; }
code { flex: 1; padding: 0; background: none; font-size: .75rem; }
.badge { padding-block: 0; background: none; color: var(--accepted); }
.marks { display: block; padding: 0; break-after: avoid; }
.swap { margin: 0; padding: .2rem .25rem; border-top: 2px dashed currentColor; font-size: .8125rem; font-weight: 600; }
.swap-start { stroke: var(--foreground); stroke-width: .25; stroke-dasharray: .7 .35; }
.swatch { overflow: visible; }

@media print {
  .easel { overflow: visible; break-inside: avoid; }
  .easel > div { min-width: 0; }
}
