.findings { display: grid; gap: .75rem; margin: 0; padding: 0; list-style: none; outline: none; }
.finding { --mark: var(--accepted); display: grid; gap: .6rem; margin: 0; padding: .75rem 1rem; border: 1px solid var(--border); border-radius: var(--radius); background: var(--card); }
.finding.open { --mark: var(--primary-text); }
header, footer { display: flex; gap: .4rem .6rem; align-items: center; }
footer { flex-wrap: wrap; }
hgroup { display: flex; flex-wrap: wrap; gap: 0 .6rem; align-items: baseline; }
header button { flex: none; }
h2 { margin: 0; font-size: 1.125rem; }
small, figcaption { color: var(--muted-foreground); }
.end { margin-inline-start: auto; }
.number { flex: none; display: grid; place-items: center; min-width: 1.5rem; height: 1.5rem; border-radius: 1rem; background: var(--mark); color: var(--background); font-size: .8125rem; font-weight: 700; }
.closeups { display: grid; grid-template-columns: 1fr 1fr; gap: 1rem; align-items: end; }
figure { margin: 0; }
figure svg { max-height: 11rem; }
figcaption { margin-top: .15rem; font-size: .75rem; }
.veil { fill: var(--card); opacity: .62; }
.gap { stroke: var(--primary-text); stroke-width: 2px; stroke-dasharray: 4 3; vector-effect: non-scaling-stroke; }
footer p { flex: 1 1 14rem; display: flex; gap: .4rem; align-items: center; margin: 0; color: var(--accepted); font-size: .875rem; }

@media (max-width: 30rem) { .closeups { grid-template-columns: 1fr; gap: .4rem; } }
