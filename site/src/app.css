main {
  display: flex;
  flex-direction: column;
  gap: 0.875rem;
  max-width: 96rem;
  margin-inline: auto;
  padding: 1.125rem clamp(0.75rem, 2vw, 2rem) 3rem;
}

.masthead {
  display: flex;
  flex-wrap: wrap;
  align-items: center;
  justify-content: space-between;
  gap: 0.75rem 2rem;
}

.masthead hgroup { flex: 1 1 26rem; }

.masthead button:not(:hover) {
  background: var(--sheet);
  box-shadow: inset 0 0 0 1px var(--border);
}

h1 { font-size: 1.9rem; }

.notices ul { display: grid; gap: 0.375rem; margin: 0; padding: 0; list-style: none; }
.notices li { margin: 0; overflow-wrap: anywhere; }

.stage { display: grid; grid-template-columns: 22.5rem minmax(0, 1fr) 19.5rem; gap: 0.875rem; }
.aftermath { display: grid; grid-template-columns: minmax(0, 6fr) minmax(0, 5fr); gap: 0.875rem; }

/* A long list of targets runs on down the page, and the other two panels stay in view beside it. */
@media (width > 1240px) {
  .stage > :global(.mosaic), .stage > :global(.headline) {
    position: sticky;
    top: 6.875rem;
    min-height: min-content;
    max-height: max(36rem, 100vh - 7.75rem);
  }
}

@media (max-width: 1240px) {
  .stage { grid-template-columns: repeat(2, minmax(0, 1fr)); }
  .stage > :global(.mosaic) { grid-column: 1 / -1; order: -1; }
  .stage > :global(.headline) { min-height: min-content; max-height: 42rem; }
  .aftermath { grid-template-columns: minmax(0, 1fr); }
}

@media (max-width: 700px) {
  h1 { font-size: 1.6rem; }
  .stage { grid-template-columns: minmax(0, 1fr); }
}
