section { --gap: .5rem; }
h2 { margin: .5rem 0 0; font-size: 1.125rem; }
form { align-items: end; }
