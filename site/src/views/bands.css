.band { flex: 1; display: flex; flex-wrap: wrap; gap: .3rem .5rem; align-items: center; min-width: 0; font-size: .8125rem; }
b { width: 1.2rem; color: var(--muted-foreground); text-align: end; }
.sample { width: 3.5rem; height: 1.75rem; border-radius: 3px; box-shadow: 0 0 0 1px var(--border); }
select { width: 8.75rem; }
.group { display: flex; gap: .35rem; align-items: center; }
.count { width: 2.5rem; padding-inline: .25rem; text-align: center; }
.end { margin-inline-start: auto; }
label { font-size: inherit; }
.flexible label { color: var(--flexible); font-weight: 600; }

@media (max-width: 30rem) { .group { order: 1; } }
