.index {
  display: grid;
  grid-template-columns: minmax(0, 1fr);
  gap: 1rem;
  padding: clamp(0.75rem, 3vw, 1.75rem);
}

header {
  display: flex;
  flex-wrap: wrap;
  align-items: end;
  justify-content: space-between;
  gap: 1rem;
}

h2 { font: 700 1.6rem/1.3 var(--font-heading); }

.name {
  width: 100%;
  height: 1.9rem;
  min-height: 0;
  margin: -0.3rem -0.4rem;
  padding: 0 0.4rem;
  background: none;
  box-shadow: none;
  font: 1.05rem var(--font-heading);
}

.name:not(:hover, :focus) { border-color: transparent; }
.sources { display: inline-flex; flex-wrap: wrap; gap: 0 0.75rem; }
.sources .link { text-align: start; white-space: normal; }
.trouble { color: var(--trouble); font-weight: 700; }

.timeline {
  display: block;
  position: relative;
  width: calc(100% - 0.5rem);
  min-width: 8rem;
  height: 1.25rem;
  background: linear-gradient(var(--rule) 0 0) center / 100% 2px no-repeat;
}

.mark {
  display: inline-block;
  width: 11px;
  height: 11px;
  border: 2px solid var(--idea);
  border-radius: 50%;
  background: var(--paper);
}

.mark.introduced { background: var(--idea); }
.mark.unexplained { border: 0; border-radius: 1px; background: var(--trouble); rotate: 45deg; }
.timeline .mark { position: absolute; top: 50%; translate: -50% -50%; }

.legend, .legend span { display: flex; align-items: center; justify-content: end; gap: 0.4rem; }
.legend { flex-wrap: wrap; column-gap: 1.25rem; }

.index :global(:is(tr, th, td)) { background: var(--paper); }

/* The table takes the first source for a number, since it's sorted by its position. */
.index :global(:is(th, td):nth-child(2)) { text-align: start; }
.index :global(th:nth-child(2) button) { flex-direction: row; }
