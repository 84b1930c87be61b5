.transport {
  position: sticky;
  top: 0;
  z-index: 5;
  display: grid;
  grid-template-columns: minmax(0, 1fr) 27rem;
  align-items: center;
  gap: 0.5rem 2rem;
  min-height: 6rem;
  padding: 0.625rem 1.125rem;
  border: 1px solid var(--border);
  border-radius: 12px;
  background: var(--sheet);
  box-shadow: 0 6px 16px -10px rgb(40 25 0 / 0.35);
}

h2 { font-size: 1.45rem; }
.caption { display: grid; gap: 0.125rem; overflow-wrap: anywhere; }
.controls { display: grid; grid-template-columns: minmax(0, 1fr); gap: 0.375rem; }
.buttons, .scrubber { display: flex; align-items: center; gap: 0.375rem; }
.next { flex: 1; min-width: 0; justify-content: space-between; }
.next span { overflow: hidden; text-overflow: ellipsis; white-space: nowrap; }
.play { width: 6.5rem; }
.scrubber input { flex: 1; min-width: 0; }
.position { min-width: 9.5rem; text-align: end; white-space: nowrap; }

/* On a phone the caption scrolls away, and only the controls stay in view. */
@media (max-width: 860px) {
  .transport { display: contents; }
  .caption { min-height: 6.5rem; align-content: start; }
  .controls { position: sticky; top: 0; z-index: 5; padding-block: 0.5rem; background: var(--paper); }
  .play { width: auto; }
}
