.overview, .problems, footer { display: grid; grid-template-columns: minmax(0, 1fr); gap: 1rem; }
h2 { display: flex; align-items: center; gap: 0.6rem; font: 700 1.25rem/1.3 var(--font-heading); }
.all-clear { color: var(--safe); }

.problems { margin: 0; padding: 0; list-style: none; overflow-wrap: anywhere; }
.problems:empty { display: none; }
li { margin: 0; padding-left: 0.75rem; border-left: 2px solid var(--trouble); }
b { color: var(--trouble); }
.link { text-align: start; white-space: normal; }

.circle { margin-top: 0.3rem; color: var(--muted-foreground); }

/* Laying out every long circle would slow each edit, so that waits until one is scrolled to. */
.long { content-visibility: auto; contain-intrinsic-block-size: auto 20lh; }

.remedy, .reorder {
  height: auto;
  margin-top: 0.45rem;
  padding-block: 0.3rem;
  text-align: start;
  white-space: normal;
}

.remedy { margin-inline-end: 0.4rem; }
small { display: block; margin-top: 0.3rem; color: var(--muted-foreground); }

footer {
  gap: 0.6rem;
  padding-top: 1rem;
  border-top: 1px solid var(--rule);
  color: var(--muted-foreground);
}

footer strong { color: var(--foreground); }
