.twins { display: grid; grid-template-columns: repeat(auto-fill, minmax(min(15rem, 100%), 1fr)); column-gap: 1.5rem; }
li { padding-block: .35rem; border: 0; border-top: 1px solid var(--border); break-inside: avoid; }
small.matched { font-weight: 600; color: var(--accepted); break-after: avoid; }
small.waiting { font-weight: 600; font-style: italic; color: var(--destructive); }
