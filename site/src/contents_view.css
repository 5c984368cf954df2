.toolbar, .contents { max-width: 46rem; margin-inline: auto; }

.toolbar {
  display: flex;
  flex-wrap: wrap;
  align-items: center;
  justify-content: end;
  gap: 0.5rem;
  margin-bottom: 1rem;
}

.toolbar p { margin-inline-end: auto; color: var(--trouble); }

.contents {
  padding: clamp(1.5rem, 6vw, 3.5rem) clamp(1.1rem, 6vw, 5rem);
  font: 1.1rem/1.65 var(--font-heading);
  overflow-wrap: anywhere;
}

header {
  padding-bottom: 1.5rem;
  border-bottom: 3px double var(--rule);
  margin-bottom: 1.75rem;
  text-align: center;
}

h2 { margin-bottom: 0.6rem; font: 2.3rem/1.2 var(--font-heading); }

.entry { display: flex; gap: 0.6rem; }
.entry-number { flex: none; color: var(--idea); }
.entry i { color: var(--optional); font-weight: 400; }
p.entry { margin-inline-start: min(var(--depth) * 2rem, 50%); }
h3 { margin-top: 1.75rem; font: 700 1.35rem/1.4 var(--font-heading); break-after: avoid; }
h3 .entry-number { min-width: 1.4rem; }

.note {
  margin: 0.3rem 0 0.6rem 2rem;
  padding-left: 0.75rem;
  border-left: 2px solid var(--rule);
  color: var(--muted-foreground);
  font: italic 1.02rem/1.45 var(--font-heading);
  break-inside: avoid;
}

@media print {
  .toolbar { display: none; }
  .contents { padding-block: 0; border: 0; background: none; box-shadow: none; }
}
