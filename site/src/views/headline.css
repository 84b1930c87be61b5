select { width: 100%; }
.figure { display: flex; flex-wrap: wrap; align-items: baseline; gap: 0 0.6rem; }

/* A long figure shrinks to fit the panel. */
.estimate {
  font: 600 min(2.9rem, 26rem / var(--letters)) / 1.1 var(--font-heading);
  font-variant-numeric: lining-nums tabular-nums;
}

.margin { text-decoration: underline dotted; text-underline-offset: 3px; cursor: help; }

svg { width: 100%; max-width: 26rem; margin-block: auto; overflow: visible; }
text { fill: var(--muted-foreground); font-size: 11px; }
.grid { stroke: var(--track); }
.band { fill: color-mix(in oklab, var(--primary-text) 11%, transparent); }
polyline { fill: none; stroke: var(--primary-text); stroke-linejoin: round; stroke-linecap: round; }
.ahead { stroke-width: 1.25; stroke-dasharray: 1 4; }
.so-far { stroke-width: 2.5; }
.now { fill: var(--primary-text); stroke: var(--sheet); stroke-width: 2; }

dl { display: grid; grid-template-columns: 1fr; gap: 0.3rem; margin: auto 0 0; font-size: 0.9rem; }
dl div { display: flex; flex-wrap: wrap; justify-content: space-between; gap: 0.3rem; }
dt { color: var(--muted-foreground); }
dd { margin: 0; }

.meter {
  width: 100%;
  height: 0.5rem;
  margin-bottom: 0.3rem;
  border-radius: 2px;
  background: var(--track);
}

.meter span {
  display: block;
  height: 100%;
  border-radius: inherit;
  background: var(--primary-text);
  transition: width var(--glide);
}

.caveat { overflow-wrap: anywhere; }
