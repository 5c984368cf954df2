.editor { display: grid; grid-template-columns: minmax(0, 1fr); gap: 0.85rem; }

header {
  display: flex;
  align-items: center;
  justify-content: space-between;
  margin-block: -0.3rem -0.6rem;
}

#section-title { height: auto; padding-block: 0.35rem; font: 700 1.2rem var(--font-heading); }

footer {
  display: flex;
  flex-wrap: wrap;
  gap: 0.4rem;
  padding-top: 0.85rem;
  border-top: 1px solid var(--rule);
}

.delete { color: var(--trouble); }
