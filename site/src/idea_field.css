.idea-field { display: grid; grid-template-columns: minmax(0, 1fr); gap: 0.3rem; }
.idea-field > span { font-weight: 600; }
.unexplained { color: var(--trouble); text-decoration: underline wavy 1px; }

/* Only the suggestion that Enter would take is shaded, so one under the pointer is underlined. */
.idea-field :global([role="option"]:hover:not([aria-selected="true"])) {
  background: none;
  text-decoration: underline;
}
