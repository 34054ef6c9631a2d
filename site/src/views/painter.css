.wools { display: flex; flex-wrap: wrap; gap: .45rem; }
.wools button { display: grid; place-items: center; width: 2rem; height: 2rem; min-height: 0; padding: 0; border-radius: 50%; box-shadow: inset 0 0 0 1px rgb(128 100 70 / .5); color: #fff; font-size: .8125rem; font-weight: 700; }
.wools button.pale { color: #2b2421; }
.wools button[aria-pressed="true"] { box-shadow: 0 0 0 2px var(--background), 0 0 0 4px var(--foreground); }

/* A finger that's dragged scrolls the page, and one that's tapped paints. */
.painter { display: block; width: 100%; outline: 2px solid var(--foreground); cursor: crosshair; user-select: none; touch-action: manipulation; }
.painter:focus-visible { outline-color: var(--primary); }
.painter.one-row { height: 2.25rem; }
.cursor { display: none; fill: none; stroke: #fff; stroke-width: 2px; vector-effect: non-scaling-stroke; mix-blend-mode: difference; }
.painter:hover .cursor, .painter:focus .cursor { display: block; }

@media (max-width: 30rem) { .wools { gap: .2rem; } }
