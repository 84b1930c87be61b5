.export { width: min(38rem, 100vw - 1.5rem); max-width: none; }
blockquote { margin: 0; font-family: var(--font-heading); font-size: 1.05rem; overflow-wrap: anywhere; }
