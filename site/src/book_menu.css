textarea {
  min-height: 13rem;
  max-height: 50dvh;
  font-family: ui-monospace, monospace;
  white-space: pre;
}
