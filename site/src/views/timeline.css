header { display: flex; flex-wrap: wrap; align-items: baseline; gap: 0.125rem 1rem; }

.chart { --row: 2.2rem; display: grid; grid-template-columns: auto minmax(0, 1fr); gap: 0.75rem; }

.names span {
  display: block;
  max-width: 7rem;
  height: var(--row);
  padding-top: 0.8rem;
  overflow: hidden;
  font-size: 0.85rem;
  font-weight: 600;
  text-overflow: ellipsis;
  white-space: nowrap;
}

.steps { position: relative; display: flex; cursor: pointer; }
.step { position: relative; flex: 1; min-width: 0; transition: opacity var(--glide); }
.step.ahead { opacity: 0.55; }
.step:hover { background: color-mix(in oklab, var(--foreground) 5%, transparent); opacity: 1; }

.cursor {
  position: absolute;
  inset-block: 0 -0.4rem;
  border-radius: 6px;
  background: color-mix(in oklab, var(--primary-text) 13%, transparent);
  transition: left 250ms;
}

.miss {
  display: flex;
  align-items: end;
  justify-content: center;
  position: relative;
  height: var(--row);
  padding-top: 0.4rem;
  border-bottom: 1px solid var(--border);
  color: var(--on);
}

.miss.off { color: var(--off); }

.bar {
  width: min(1.5rem, 70%);
  min-height: 2px;
  border-radius: 2px 2px 0 0;
  background: currentColor;
}

.matched {
  width: min(0.7rem, 100%);
  aspect-ratio: 1;
  border-radius: 50%;
  background: currentColor;
  translate: 0 50%;
}

.gap { position: absolute; left: calc(50% + 1rem); font-size: 0.75rem; line-height: 1.3; }
.crowded .gap { display: none; }

@media (max-width: 1240px) {
  .gap { display: none; }
}
