.total strong { font: 600 1.25rem var(--font-heading); }
.hank { display: grid; grid-template-columns: 4.5rem minmax(1rem, 16rem); gap: .5rem; align-items: center; }
i { display: block; min-width: .9rem; height: .9rem; border-radius: .45rem; box-shadow: inset 0 0 0 1px rgb(128 100 70 / .45); background-image: repeating-linear-gradient(115deg, transparent 0 5px, rgb(0 0 0 / .16) 5px 7px); }
