.room {
  display: grid;
  gap: 0.5rem;
  padding: 0.7rem 0.8rem;
  border-left: 3px solid var(--safe);
  border-radius: 0 0.5rem 0.5rem 0;
  background: color-mix(in srgb, var(--safe) 7%, var(--paper));
  overflow-wrap: anywhere;
}

header { display: flex; align-items: baseline; justify-content: space-between; }
h3 { color: var(--safe); }
div { display: flex; gap: 0.5rem; }
div :global(svg) { flex: none; margin-top: 0.15rem; color: var(--safe); }
small { display: block; color: var(--muted-foreground); }
