h3 { font-size: 0.95rem; }
.setting { display: flex; flex-wrap: wrap; align-items: center; gap: 0.375rem 0.5rem; }
.setting h3 { width: 6rem; }
form { display: flex; flex-direction: row; gap: 0.25rem; }
form input { width: 4.5rem; }

.ending {
  padding: 0.6rem 0.75rem;
  border-radius: 8px;
  background: color-mix(in oklab, var(--on) 11%, transparent);
  font-size: 0.9rem;
}

.ending.off { background: color-mix(in oklab, var(--off) 11%, transparent); }

.merger { display: grid; flex: 1; gap: 0.125rem; min-width: 0; padding-bottom: 0.25rem; }

.merger header {
  display: flex;
  align-items: center;
  justify-content: space-between;
  gap: 0.5rem;
  min-height: 1.9rem;
}

h4 { font-size: 0.9rem; }
.chips { display: flex; flex-wrap: wrap; gap: 0.3rem; max-height: 11rem; overflow-y: auto; }

.category {
  display: inline-flex;
  align-items: center;
  gap: 0.4rem;
  padding: 0.2rem 0.55rem;
  border: 1px solid var(--border);
  border-radius: 6px;
  font-size: 0.85rem;
}

.category:has(:checked) { border-color: var(--primary-text); }

.category label {
  display: inline-flex;
  align-items: center;
  gap: 0.35rem;
  font-size: inherit;
  font-weight: 400;
  cursor: pointer;
}

.category input { margin: 0; }
.category .link { font-size: inherit; }
.thin { background: color-mix(in oklab, var(--more) 18%, transparent); }
.thin em { font-size: 0.75rem; font-weight: 600; }
