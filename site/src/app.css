.top-bar {
  display: grid;
  position: sticky;
  z-index: 5;
  top: 0;
  grid-template-columns: 1fr auto 1fr;
  align-items: center;
  gap: 0.5rem;
  height: var(--bar-height);
  padding-inline: 1.5rem;
  border-bottom: 1px solid var(--rule);
  background: var(--desk);
}

h1 { display: flex; align-items: center; gap: 0.6rem; font: italic 1.25rem var(--font-heading); }
h1 :global(svg) { color: var(--idea); }
.tools { display: flex; grid-column: -2; justify-content: end; gap: 0.15rem; }
.alert { margin: 1rem 1.5rem 0; }
main { max-width: 88rem; margin-inline: auto; padding: 1.25rem 1.5rem 6rem; }

.workspace {
  display: grid;
  grid-template-columns: minmax(0, 1fr) 21.5rem;
  align-items: start;
  gap: 1.25rem;
}

aside {
  position: sticky;
  top: calc(var(--bar-height) + 1.25rem);
  max-height: calc(100dvh - var(--bar-height) - 2.5rem);
  padding: 1.1rem 1.25rem;
  overflow-y: auto;
}

@media print {
  .top-bar { display: none; }
  main { padding: 0; }
}
