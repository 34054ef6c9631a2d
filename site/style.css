@import "stet/look";

@palette { color: #a52a26; gray: warm }

:root {
  --font-heading: "Iowan Old Style", "Palatino Linotype", Palatino, Charter, Georgia, serif;
  --background: light-dark(#fdfaf4, #1c1714);
  --card: light-dark(#fffefb, #241e1a);
  --secondary: light-dark(#f2e8d8, #342b25);
  --wall: light-dark(#f0e2cb, #43372e);
  --flexible: light-dark(#2f8580, #5cb8b2);
  --accepted: light-dark(#27427a, #9db6ee);
}

h2, h3 { font-family: var(--font-heading); }

/* The rug hangs on the left, and stays in view while the bench scrolls. */
.page {
  display: grid;
  grid-template: "wall masthead" auto "wall bench" 1fr / min(42vw, 70dvh) minmax(0, 1fr);
  min-height: 100dvh;
}

.wall { grid-area: wall; position: sticky; top: 0; height: 100dvh; background: var(--wall); }
.masthead, .bench { width: 100%; max-width: 68rem; margin-inline: auto; padding-inline: 2rem; }
.masthead { grid-area: masthead; display: flex; flex-wrap: wrap; gap: .25rem 1rem; align-items: center; justify-content: space-between; padding-block: 1.25rem 1rem; }
.masthead hgroup { display: flex; flex-wrap: wrap; gap: 0 .75rem; align-items: baseline; min-width: 0; }
.masthead h1 { font-size: 1.5rem; color: var(--primary-text); }
.masthead p { margin: 0; overflow-wrap: anywhere; }
.bench { grid-area: bench; display: flex; flex-direction: column; gap: 1rem; padding-bottom: 3rem; }

/* Knots. */
.definitions { position: absolute; width: 0; height: 0; }
.swatch { display: block; width: 100%; }
.wool { fill: none; stroke-width: 1.04; }
.pile { fill: url(#pile); }

@media (max-width: 56rem) {
  .page { grid-template: "masthead" auto "wall" auto "bench" 1fr / minmax(0, 1fr); }
  .wall { position: relative; height: min(70dvh, 150vw); margin-bottom: 1rem; }
  .masthead, .bench { padding-inline: 1rem; }
}

.fields { display: grid; grid-template-columns: repeat(auto-fit, minmax(10rem, 1fr)); gap: .75rem; }
.fields > button { align-self: end; }
.part { --gap: .5rem; }
.part h2 { margin: .5rem 0 0; font-size: 1.125rem; }
.roomy { width: min(44rem, 100vw - 2rem); max-width: none; }
.lead { margin: 0; color: var(--muted-foreground); }
.lead strong { color: var(--foreground); }

[role="tabpanel"] { display: flex; flex-direction: column; gap: 1rem; }
[role="tablist"] { overflow-x: auto; }

/* Knots that are to be painted stay big enough to hit, so a wide rug scrolls sideways. */
.easel { overflow-x: auto; padding: 3px; }
.easel > * { min-width: calc(var(--knots) * 11px); max-width: calc(var(--knots) * 24px); }
@media (pointer: coarse) { .easel > * { min-width: calc(var(--knots) * 22px); } }

@media (max-width: 30rem) {
  [role="tablist"] { gap: 0; justify-content: space-between; }
  [role="tab"] { padding-inline: .15rem; font-size: .8125rem; }
}

@media print {
  .page { display: block; }
  .wall, .screen-only, .progress form, [role="tablist"] { display: none !important; }
  .masthead, .bench { padding-inline: 0; }
}
