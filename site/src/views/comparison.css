.sheet { min-width: calc(var(--knots) * 5px + 5rem); max-width: none; }
ol { margin: 0; padding: 0; list-style: none; }
.pair { display: grid; grid-template-columns: 5rem 1fr 1.75rem 1fr 3rem; height: 11px; margin: 0; font-size: 10px; line-height: 11px; color: var(--muted-foreground); }
.heads { height: 1.4rem; font-size: .75rem; text-align: center; }
svg { display: block; width: 100%; height: 11px; }
.band { padding-inline-end: .3rem; overflow-x: clip; white-space: nowrap; text-overflow: ellipsis; font-size: 11px; }
.top .band { border-top: 1px solid var(--border); line-height: 14px; }
.count { text-align: center; font-variant-numeric: tabular-nums; }
.verdict { padding-inline-start: .35rem; white-space: nowrap; }
.differs :is(.count, .verdict) { color: var(--primary-text); font-weight: 700; }
.missing { background: repeating-linear-gradient(135deg, var(--input) 0 1px, transparent 1px 5px); }
.dots { stroke: #000; stroke-width: 4px; stroke-linecap: round; vector-effect: non-scaling-stroke; }
.dots.inner { stroke: #fff; stroke-width: 2.5px; }

@media (max-width: 36rem) {
  .pair { grid-template-columns: 0 1fr 1.5rem 1fr 2.75rem; }
  .band { padding: 0; }
}
