form { display: flex; flex-flow: row wrap; gap: 0.375rem; max-width: none; }
form select, form input { flex: 1 1 7rem; width: 7rem; min-width: 0; }
.refusal { overflow-wrap: anywhere; }

.marks { display: flex; flex-wrap: wrap; align-items: center; gap: 0.3rem; }

.marked {
  display: inline-flex;
  align-items: center;
  gap: 0.4rem;
  padding: 0.2rem 0.55rem;
  border: 1px solid var(--border);
  border-radius: 6px;
  font-size: 0.85rem;
  overflow-wrap: anywhere;
}

.marked .link { flex: none; font-size: inherit; }
