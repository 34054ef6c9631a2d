.patterns { display: grid; grid-template-columns: repeat(3, 1fr); gap: .75rem; }
.patterns label { display: grid; gap: .5rem; align-content: start; padding: .5rem; border: 1px solid var(--border); border-radius: var(--radius); font-size: .8125rem; font-weight: 400; cursor: pointer; }
.patterns label:has(:checked) { border-color: var(--primary); box-shadow: 0 0 0 1px var(--primary); }
.patterns span { display: flex; gap: .4rem; }
.fields { grid-template-columns: 1fr 1fr; align-items: end; }
footer { flex-wrap: wrap; }
.sample { margin-inline-end: auto; }

@media (max-width: 30rem) { .patterns span { flex-direction: column; } }
