.undecided { margin: -.4rem 0; font-size: .8125rem; color: var(--muted-foreground); }
.undecided button { font-size: inherit; }
