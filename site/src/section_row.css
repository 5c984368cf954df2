.section {
  display: grid;
  position: relative;
  grid-template-columns: var(--row-columns);
  align-items: start;
  column-gap: 0.75rem;
  padding: 0.3rem 0.5rem 0.3rem 0;
}

.section:hover { background-color: color-mix(in srgb, var(--idea) 4%, transparent); }
.section.selected { background-color: color-mix(in srgb, var(--idea) 10%, transparent); }

.section.carried { background-color: color-mix(in srgb, var(--foreground) 6%, transparent); }
.in-room { box-shadow: inset 3px 0 var(--safe); }
.carried .title { opacity: 0.55; }

.optional {
  background-image: repeating-linear-gradient(
    -45deg,
    color-mix(in srgb, var(--optional) 9%, transparent) 0 1px,
    transparent 1px 6px
  );
}

.heading {
  display: flex;
  align-items: start;
  padding-inline-start: min(var(--depth) * var(--indent), 50%);
}

.fold, .grip {
  display: grid;
  position: relative;
  z-index: 1;
  flex: none;
  place-items: center;
  width: 1.5rem;
  height: 1.75rem;
  min-height: 0;
  color: var(--muted-foreground);
}

.grip { background: none; cursor: grab; opacity: 0.5; touch-action: none; }
.section:hover .grip, .grip:focus-visible { opacity: 1; }
.fold :global(svg) { transition: rotate 120ms; }
.fold[aria-expanded="true"] :global(svg) { rotate: 90deg; }

.title {
  display: flex;
  flex: 1;
  align-items: baseline;
  justify-content: start;
  gap: 0.5rem;
  min-height: 0;
  font: 1.05rem/1.75rem var(--font-heading);
  overflow-wrap: anywhere;
}

/* A click anywhere on the row is a click on its title. */
.title::after { content: ""; position: absolute; inset: 0; }
.title, .title:hover { position: static; background: none; text-align: start; }

.title small {
  margin-inline-start: 0.2rem;
  color: var(--optional);
  font: italic 0.9rem var(--font-heading);
}

.chapter .title { font-size: 1.2rem; font-weight: 700; }
.section-number { flex: none; color: var(--muted-foreground); font: 0.78rem var(--font-sans); }
.chapter .section-number { color: var(--idea); font: inherit; }

.ideas { display: flex; flex-wrap: wrap; gap: 0.25rem; padding-block: 0.12rem; }
.needs { grid-column: 2 / -1; }

.needs em {
  margin-inline-end: 0.2rem;
  color: var(--muted-foreground);
  font: italic 0.95rem/1.5rem var(--font-heading);
}

@media (width < 62rem) {
  .selected { scroll-margin-bottom: 45dvh; }
}

/* On a phone the ideas go under the title, with a word in place of each column's heading. */
@media (width < 44rem) {
  .section { display: block; }
  .ideas { padding-inline-start: calc(3rem + min(var(--depth) * var(--indent), 50%)); }
  .ideas:not(:has(> :global(*))) { display: none; }
  .relies-on::before { content: "Relies on"; }
  .introduces::before { content: "Introduces"; }
  .ideas::before { color: var(--muted-foreground); font: italic 0.9rem/1.5rem var(--font-heading); }
}
