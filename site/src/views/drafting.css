header { padding-top: 1rem; border-top: 1px solid var(--border); }
