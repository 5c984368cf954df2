.idea {
  display: inline-flex;
  position: relative;
  align-items: center;
  gap: 0.25rem;
  padding: 0.05rem 0.5rem;
  border: 1px solid transparent;
  border-radius: 0.75rem;
  font: 0.8rem/1.25rem var(--font-sans);
  overflow-wrap: anywhere;
}

.idea :global(svg) { flex: none; width: 0.8rem; height: 0.8rem; }
.introduced { background: color-mix(in srgb, var(--idea) 14%, var(--paper)); color: var(--idea); }
.relied_on { border-color: var(--rule); background: var(--paper); color: var(--muted-foreground); }

.unexplained {
  border-color: color-mix(in srgb, var(--trouble) 40%, var(--paper));
  background: color-mix(in srgb, var(--trouble) 9%, var(--paper));
  color: var(--trouble);
}
