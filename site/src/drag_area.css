ol {
  display: grid;
  grid-area: 1 / 2 / -1;
  grid-template: subgrid / minmax(0, 1fr);
  margin: 0;
  padding: 0;
  -webkit-user-select: none;
  user-select: none;
}

li { position: relative; margin: 0; list-style: none; }
li:has(:global(.chapter)) { box-shadow: 0 -1px var(--rule); }

.ghost-row {
  position: fixed;
  z-index: 7;
  max-width: 18rem;
  padding: 0.3rem 0.8rem;
  overflow: hidden;
  border-radius: 0.4rem;
  box-shadow: 0 6px 18px -4px #0005;
  font: 700 1.05rem var(--font-heading);
  text-overflow: ellipsis;
  white-space: nowrap;
  pointer-events: none;
  translate: 14px -50%;
  rotate: -2deg;
}
