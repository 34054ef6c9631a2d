h2 { margin: 0; font-size: 1.25rem; }
header { padding-top: 1rem; border-top: 1px solid var(--border); }
