@import "stet/look";

@palette { color: #2f5391; gray: warm; buttons: ink }

:root {
  --font-heading: "Iowan Old Style", "Palatino Linotype", Palatino, Georgia, "Liberation Serif", serif;
  --desk: light-dark(#f4f0e7, #171614);
  --paper: light-dark(#fffdf9, #211f1c);
  --rule: light-dark(#e6dfd1, #38342e);
  --idea: light-dark(#2f5391, #9dbcf2);
  --safe: light-dark(#17794a, #5fd39a);
  --trouble: light-dark(#b5321f, #ff9785);
  --optional: light-dark(#7d5a0b, #e0bd6c);
  --bar-height: 3.75rem;
  scroll-padding-block: 6rem;
}

@media screen { body { min-height: 100dvh; background: var(--desk); } }
h1, h2, h3, p { margin: 0; }

.paper {
  background: var(--paper);
  border: 1px solid var(--rule);
  border-radius: 0.75rem;
  box-shadow: 0 1px 2px #0000000a, 0 10px 30px -18px #0003;
}

.eyebrow {
  color: var(--muted-foreground);
  font: 600 0.7rem var(--font-sans);
  letter-spacing: 0.07em;
  text-transform: uppercase;
}
