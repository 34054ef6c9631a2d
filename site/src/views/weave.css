h2 { margin: 0; font-size: 1.375rem; }
hgroup p { margin: 0; }
.loom small { display: block; margin: .6rem 0 .3rem; color: var(--muted-foreground); }
.loom small:first-child { margin-top: 0; }
.loom strong { color: var(--foreground); }
.tools { --gap: .4rem; }
.reading { flex: 1 1 16rem; margin: 0; font-size: .875rem; }
.reading code { margin-inline-start: .5rem; padding: 0; background: none; color: var(--muted-foreground); }
.more { padding-top: 1rem; border-top: 1px solid var(--border); }
form { --gap: .4rem; }
input { width: 4rem; }
.shortages { display: block; }
.shortages p { margin: 0; }
