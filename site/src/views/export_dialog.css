.export { width: min(38rem, 100vw - 1.5rem); max-width: none; }

blockquote {
  margin: 0;
  padding: 0.75rem 1rem;
  border-radius: 8px;
  background: var(--paper);
  color: inherit;
  font-family: var(--font-heading);
  font-size: 1.05rem;
  overflow-wrap: anywhere;
}
