/* A gap takes no room, so that nothing shifts under the pointer when the places appear. */
.gap { position: absolute; z-index: 2; inset: 0 0 auto; }

.place, #aimed-place {
  --tone: var(--trouble);
  position: absolute;
  left: calc(3rem + var(--depth) * var(--indent));
}

.place.safe, #aimed-place.safe { --tone: var(--safe); }

.place {
  top: -0.9rem;
  width: var(--indent);
  height: 1.8rem;
  min-height: 0;
  background: none;
  animation: appear 180ms;
}

.place.usual { width: calc(100% - 3rem - var(--depth) * var(--indent)); }

/* Safe places differ in shape as well as in color. */
.usual::before, .place::after, #aimed-place::after {
  content: "";
  position: absolute;
  top: 50%;
  translate: 0 -50%;
}

.usual::before {
  inset-inline: 0 7px;
  border-top: 1px dashed color-mix(in srgb, var(--tone) 28%, transparent);
}

.place::after {
  content: "×";
  left: -6px;
  padding-inline: 2px;
  border-radius: 50%;
  background: var(--paper);
  color: var(--tone);
  font-size: 0.85rem;
  line-height: 1;
}

.usual.safe::before {
  border-top: 2px solid color-mix(in srgb, var(--tone) 75%, transparent);
  box-shadow: 0 0 8px 3px color-mix(in srgb, #2fd184 30%, transparent);
}

.place.safe::after {
  content: "";
  left: -4px;
  width: 8px;
  height: 8px;
  border-radius: 50%;
  background: var(--tone);
}

#aimed-place {
  z-index: 1;
  top: -2px;
  right: 0;
  height: 4px;
  border-radius: 2px;
  background: var(--tone);
  pointer-events: none;
  /* The verdict can run to several lines. */
  scroll-margin-top: 6rem;
}

#aimed-place::after {
  left: -8px;
  width: 16px;
  height: 16px;
  border: 4px solid var(--tone);
  border-radius: 50%;
  background: var(--paper);
}

.verdict {
  display: flex;
  position: fixed;
  z-index: 8;
  inset: 0.3rem 0.5rem auto;
  align-items: center;
  justify-content: space-between;
  gap: 1rem;
  max-width: 42rem;
  min-height: 3.75rem;
  margin-inline: auto;
  padding: 0.5rem 1rem;
  box-shadow: 0 8px 30px -6px #0004;
  animation: appear 180ms;
}

strong { display: flex; align-items: center; gap: 0.4rem; }
.is-safe { color: var(--safe); }
.is-unsafe { color: var(--trouble); }

@keyframes appear { from { opacity: 0; } }
