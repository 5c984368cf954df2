.top-bar {
  display: grid;
  position: sticky;
  z-index: 5;
  top: 0;
  grid-template-columns: 1fr auto 1fr;
  align-items: center;
  gap: 0.5rem;
  height: var(--bar-height);
  padding-inline: 1.5rem;
  border-bottom: 1px solid var(--rule);
  background: var(--desk);
}

h1 { display: flex; align-items: center; gap: 0.6rem; font: italic 1.25rem var(--font-heading); }
h1 :global(svg) { color: var(--idea); }
.tools { display: flex; grid-column: -2; justify-content: end; gap: 0.15rem; }
.alert { margin: 1rem 1.5rem 0; }
.unsaved { position: sticky; z-index: 5; top: var(--bar-height); width: fit-content; }
main { max-width: 88rem; margin-inline: auto; padding: 1.25rem 1.5rem 6rem; }

.workspace {
  display: grid;
  grid-template-columns: minmax(0, 1fr) clamp(18rem, 27vw, 21.5rem);
  align-items: start;
  gap: 1.25rem;
}

aside {
  position: sticky;
  top: calc(var(--bar-height) + 1.25rem);
  max-height: calc(100dvh - var(--bar-height) - 2.5rem);
  padding: 1.1rem 1.25rem;
  overflow-y: auto;
}

/* With no room beside the outline, the problems go under it, and the editor rises over it. */
@media (width < 62rem) {
  .workspace { grid-template-columns: minmax(0, 1fr); }
  .workspace:has(.editing) { padding-bottom: 45dvh; }
  aside { position: static; max-height: none; }

  aside.editing {
    position: fixed;
    z-index: 4;
    inset: auto 0 0;
    max-height: 52dvh;
    border-radius: 1rem 1rem 0 0;
    box-shadow: 0 -8px 30px -8px #0005;
  }

  aside.editing.carrying { display: none; }
}

@media (width < 44rem) {
  .top-bar { grid-template-columns: auto 1fr; padding-inline: 1rem 0.25rem; }
  h1 { position: absolute; width: 1px; height: 1px; overflow: hidden; clip-path: inset(50%); }
  main { padding: 0.6rem 0.4rem 3rem; }
}

/* A touch screen's buttons are larger, so on a phone the bar closes up to fit every label. */
@media (width < 27rem) and (any-pointer: coarse) {
  .top-bar { gap: 0; padding-inline: 0.75rem 0; }
  .top-bar :global([role=tablist]) { gap: 0.75rem; }
  .top-bar :global([role=tab]), .tools > :global(button) { font-size: 0.9rem; }
  .tools { gap: 0; }
  .tools > :global(button:not(.icon)) { padding-inline: 0.5rem; }
}

@media print {
  .top-bar, .alert { display: none; }
  main { padding: 0; }
}
