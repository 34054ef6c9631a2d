.actions { --gap: .35rem; align-self: end; }
.tools { --gap: .75rem 1rem; font-size: .875rem; }
.period { width: 2.75rem; padding-inline: .25rem; text-align: center; }
