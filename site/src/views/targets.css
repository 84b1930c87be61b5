.traits { display: grid; gap: 0.4rem; margin-inline: -0.625rem; }

.trait {
  padding: 0.375rem 0.625rem;
  border-radius: 8px;
  transition: background-color var(--glide);
}

.matched { background: color-mix(in oklab, var(--on) 11%, transparent); }
header { display: flex; align-items: baseline; justify-content: space-between; gap: 0.5rem; }
h3 { font: 600 0.95rem var(--font-sans); overflow-wrap: anywhere; }

.standing { color: var(--on); font-size: 0.8rem; white-space: nowrap; }
.standing.off { color: var(--off); }

.standing strong {
  padding: 0.1rem 0.45rem;
  border-radius: 1rem;
  background: var(--off);
  color: var(--sheet);
}

ul { margin: 0.125rem 0 0; padding: 0; list-style: none; }

li {
  display: grid;
  grid-template-columns: 6.5rem 1fr 5.25rem;
  align-items: center;
  gap: 0.375rem;
  margin: 0;
  font-size: 0.82rem;
  line-height: 1.7;
}

.name { overflow: hidden; text-overflow: ellipsis; white-space: nowrap; }
.shares { color: var(--muted-foreground); text-align: end; white-space: nowrap; }
.shares b { color: var(--foreground); font-weight: 600; }

.track { position: relative; height: 0.65rem; border-radius: 2px; background: var(--track); }
.track span { position: absolute; inset-block: 0; transition: all var(--glide); }
.fill { left: 0; border-radius: 2px; background: var(--on); }
.off .fill { background: light-dark(#9a9388, #857e73); }
.off .miss { background: color-mix(in oklab, var(--off) 55%, transparent); }
.track .tick { inset-block: -3px; width: 2px; margin-left: -1px; background: var(--foreground); }

.unanswered { font-size: 0.8rem; overflow-wrap: anywhere; }
