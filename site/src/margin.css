.thread {
  position: relative;
  grid-column: 1;
  grid-row: var(--first) / var(--last);
  justify-self: end;
  border: 1px solid;
  border-right: 0;
  border-radius: 100% 0 0 100% / 50% 0 0 50%;
  color: color-mix(in srgb, var(--idea) 32%, var(--paper));
  translate: -5px 1.18rem;
  transition: color 150ms;
}

/* The dot is at the end where the idea is introduced. */
.thread::after {
  content: "";
  position: absolute;
  top: -3.5px;
  right: -3px;
  border: 3px solid;
  border-radius: 50%;
}

.backward::after { top: auto; bottom: -3.5px; }

.taut { z-index: 1; border-width: 2px 0 2px 2px; color: var(--idea); }
.broken { z-index: 1; border-style: dashed; color: var(--trouble); }
