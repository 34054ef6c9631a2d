.progress { display: flex; flex-wrap: wrap; gap: 1rem 1.5rem; }
dl { flex: 3 1 22rem; display: grid; grid-template-columns: repeat(3, auto); gap: 1rem; margin: 0; }
dt, label { font-size: .8125rem; font-weight: 400; color: var(--muted-foreground); }
dd { margin: 0; font-size: .8125rem; color: var(--muted-foreground); }
dd.danger { color: var(--destructive); font-weight: 600; }
dt + dd { font: 600 clamp(1.25rem, 5vw, 1.75rem) / 1.4 var(--font-heading); color: var(--foreground); white-space: nowrap; }
form { flex: 1 1 10.5rem; display: grid; gap: .2rem; align-content: start; max-width: 14rem; }
input { width: 4rem; }
small { font-size: .8125rem; }
small:not(.danger) { color: var(--muted-foreground); }
.alert { flex: 1 1 100%; margin: 0; }
