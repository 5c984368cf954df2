.outline {
  --indent: 24px;
  --margin: 5.5rem;
  --row-columns: minmax(0, 10fr) minmax(0, 6fr) minmax(0, 4fr);
  padding: 1.25rem 1rem 1.25rem 0.5rem;
}

header { display: flex; align-items: center; gap: 0.5rem; padding: 0 0 0.75rem var(--margin); }

footer {
  display: grid;
  position: relative;
  justify-items: start;
  gap: 0.75rem;
  margin-left: var(--margin);
  padding-top: 1rem;
}

.book-title {
  flex: 1;
  min-width: 0;
  height: auto;
  padding: 0.1rem 0.3rem;
  background: none;
  box-shadow: none;
  font: 700 1.9rem/1.3 var(--font-heading);
  text-overflow: ellipsis;
}

.book-title:not(:hover, :focus) { border-color: transparent; }

.problem-count { color: var(--trouble); }

.column-names {
  display: grid;
  grid-template-columns: var(--row-columns);
  column-gap: 0.75rem;
  padding: 0 0.5rem 0.5rem var(--margin);
}

.column-names[hidden] { display: none; }

#sections {
  display: grid;
  grid-template: repeat(var(--rows), auto) / var(--margin) minmax(0, 1fr);
}

@media (width < 75rem) {
  .outline { --margin: 3.25rem; --row-columns: minmax(0, 10fr) minmax(0, 6fr) minmax(0, 5fr); }
  .book-title { font-size: 1.5rem; }
}

@media (width < 44rem) {
  .outline { --indent: 14px; --margin: 1.75rem; padding: 0.75rem 0.25rem 1rem; }
  header { flex-wrap: wrap; justify-content: space-between; gap: 0.1rem; padding-inline: 0.4rem; }
  .book-title { flex-basis: 100%; }
  .column-names { display: none; }
}
