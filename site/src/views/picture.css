svg[role="img"] { display: block; width: 100%; height: 100%; }
text { font-size: 12px; fill: var(--muted-foreground); }
.caption { font: italic 17px var(--font-heading); fill: var(--foreground); }
.measure { font-size: 11px; text-anchor: end; }
.note { font-weight: 600; fill: var(--foreground); paint-order: stroke; stroke: var(--wall); stroke-width: 4px; }
.note.faint { font-weight: 400; fill: var(--muted-foreground); }
.tick { stroke: var(--muted-foreground); }
.ordered { stroke: var(--foreground); stroke-width: 1.25; stroke-dasharray: 5 3; }
.overrun { fill: var(--foreground); fill-opacity: .04; stroke: var(--muted-foreground); stroke-dasharray: 1 3; }

.fringe { stroke: #c9b68e; stroke-width: 20; stroke-dasharray: 1.6 2.28; }
.selvedge { fill: none; stroke: var(--foreground); stroke-opacity: .4; stroke-width: .75; }
.unwoven { fill: var(--wall); opacity: .25; }
.warp { stroke: var(--wall); stroke-dasharray: .8 3.08; opacity: .55; }
.comb { fill: #8a5a2b; stroke: var(--wall); stroke-width: .75; }

.ribbon { fill: var(--foreground); fill-opacity: .05; stroke: var(--foreground); stroke-opacity: .18; stroke-width: .5; }
.ribbon.flexible { fill: var(--flexible); fill-opacity: .45; }

.marks { --mark: var(--accepted); }
.marks.open { --mark: var(--primary-text); }
.bracket { fill: none; stroke: var(--mark); stroke-width: 1.25; }
.marks circle { fill: var(--mark); stroke: var(--mark); stroke-width: 1.25; }
.marks text { font-size: 11px; font-weight: 700; fill: var(--background); text-anchor: middle; }
.echo circle { fill: var(--wall); }
.echo text { fill: var(--mark); }
