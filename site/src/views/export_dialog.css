/* It hangs from the top, so that the total's field stays put while what's below it changes. */
.export {
  --gap-above: clamp(0.75rem, 50dvh - 22rem, 12rem);

  width: min(38rem, 100vw - 1.5rem);
  max-width: none;
  max-height: calc(100dvh - var(--gap-above) - 0.75rem);
  margin-top: var(--gap-above);
}

/* The buttons stay in view, or the focus on one would open a tall dialog scrolled past the field. */
.row { position: sticky; bottom: -1.5rem; margin-block: -0.75rem; padding-block: 0.75rem; }
.stack, .row { background: inherit; }

input { max-width: 14rem; }
.totals dd { font-size: clamp(1rem, 4.4vw, 1.75rem); }

blockquote {
  margin: 0;
  padding: 0.75rem 1rem;
  border-radius: 8px;
  background: var(--paper);
  color: inherit;
  font-family: var(--font-heading);
  font-size: 1.05rem;
  overflow-wrap: anywhere;
}
