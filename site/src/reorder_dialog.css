:global(.reorder-dialog) { width: 46rem; overflow-wrap: anywhere; }

header { display: flex; align-items: center; justify-content: space-between; }
h2 { font: 700 1.25rem/1.3 var(--font-heading); }
h3 { font: 700 1.05rem/1.3 var(--font-heading); }
b, .refusal { color: var(--trouble); }

.plans {
  display: grid;
  grid-template-columns: repeat(2, minmax(0, 1fr));
  align-items: start;
  gap: 1rem;
  margin-top: 1rem;
}

.plan {
  display: flex;
  flex-direction: column;
  gap: 0.75rem;
  padding: 1rem;
  border: 1px solid var(--rule);
  border-radius: 0.75rem;
}

.plan button { height: auto; padding-block: 0.5rem; white-space: normal; }

/* A finger that's aimed at a tick box mustn't land on the plan's button. */
@media (pointer: coarse) { .plan label { margin-top: -0.7rem; padding-block: 0.7rem; } }

ul { display: grid; gap: 0.4rem; margin: 0; padding: 0; list-style: none; }
li { margin: 0; padding-left: 0.75rem; border-left: 2px solid var(--idea); }
small { display: block; color: var(--optional); }

@media (width < 44rem) {
  .plans { grid-template-columns: minmax(0, 1fr); }
}
