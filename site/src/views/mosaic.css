.mosaic { --dot: light-dark(#2b3a3f, #f0e9dd); --dot-scale: 190px; }

header {
  display: flex;
  flex-wrap: wrap;
  align-items: center;
  justify-content: space-between;
  gap: 0.5rem;
}

.axes {
  display: flex;
  align-items: center;
  gap: 0.4rem;
  color: var(--muted-foreground);
  font-size: 0.9rem;
}

.axes select { width: auto; max-width: 9rem; }

.picture { display: grid; flex: 1; grid-template: 2rem minmax(22rem, 1fr) / 0 minmax(0, 1fr); }
.picture.has-rows { margin-right: 0.625rem; grid-template-columns: 3.75rem minmax(0, 1fr); }
.picture.still { --glide: 0s; }

.column-names, .row-names, .field { position: relative; }
.column-names { grid-area: 1 / 2; }
.row-names { grid-area: 2 / 1; }
.field { grid-area: 2 / 2; }

.column-names span, .row-names span {
  position: absolute;
  display: grid;
  overflow: hidden;
  font-size: 0.78rem;
  font-weight: 600;
  line-height: 1.1;
  transition: all var(--glide);
}

.column-names span {
  display: block;
  bottom: 0.3rem;
  max-height: 2.2em;
  padding-inline: 2px;
  text-align: center;
  text-overflow: ellipsis;
}

/* A sliver of a name can't be read, and the tile's tooltip has all of it. */
.column-names .narrow { opacity: 0; }

/* The last name can lean into the panel's padding. */
.column-names span:last-child:not(.narrow) { min-width: 3.1rem; padding: 0; }

.row-names span {
  inset-inline: 0 0.4rem;
  align-content: safe center;
  text-align: end;
  grid-template-columns: minmax(0, 1fr);
  overflow-wrap: anywhere;
}

.tile {
  --tone: var(--less);

  position: absolute;
  overflow: hidden;
  border-radius: 5px;
  background: color-mix(in oklab, var(--tone) var(--strength), var(--even));
  box-shadow: inset 0 0 0 1.5px var(--sheet);
  transition: all var(--glide);
}

.tile.more { --tone: var(--more); }
.tile:focus-visible { outline-offset: -3px; }
.tile:hover { box-shadow: inset 0 0 0 2px var(--foreground); }

.tile.no-answer, .swatch.no-answer {
  --stripe: color-mix(in oklab, var(--dot) 22%, transparent);

  background-image: repeating-linear-gradient(135deg, var(--stripe) 0 1px, transparent 1px 6px);
}

.weight {
  position: absolute;
  top: 4px;
  left: 4px;
  padding: 0 0.3rem;
  border-radius: 4px;
  background: color-mix(in oklab, var(--sheet) 88%, transparent);
  font-size: 0.75rem;
  font-weight: 600;
}

.dots {
  position: absolute;
  top: min(10px, 14%);
  left: min(10px, 14%);
  width: calc(100% - min(20px, 28%));
  height: calc(100% - min(20px, 28%));
  overflow: visible;
  pointer-events: none;
}

path {
  --diameter: calc(var(--size) * var(--dot-scale));

  stroke: var(--dot);
  stroke-width: var(--diameter);
  stroke-linecap: round;
  vector-effect: non-scaling-stroke;
  transition: stroke-width var(--glide);
}

path.hole {
  stroke: var(--sheet);
  stroke-width: max(var(--diameter) - 2.5px, var(--diameter) * 0.6);
}

path.dot-faint { stroke-opacity: 0.2; }

.target-edge {
  position: absolute;
  inset-block: -4px -8px;
  margin-left: -1px;
  border-left: 2px dashed var(--foreground);
  opacity: 0.7;
  pointer-events: none;
  transition: left var(--glide);
}

.legend {
  display: flex;
  flex-wrap: wrap;
  gap: 0.1rem 1.25rem;
  margin: 0;
  padding: 0;
  font-size: 0.8rem;
  list-style: none;
}

.legend li { display: flex; align-items: center; gap: 0.35rem; margin: 0; }

.legend i {
  flex: none;
  width: 0.6rem;
  height: 0.6rem;
  border: 1.25px solid var(--dot);
  border-radius: 50%;
}

.legend i:not(.hollow) { background: var(--dot); }

.ramp {
  width: 3.5rem;
  height: 0.6rem;
  border-radius: 2px;
  background: linear-gradient(to right, var(--less), var(--even), var(--more));
}

.swatch { width: 1.4rem; height: 0.9rem; border-radius: 2px; background-color: var(--even); }
.dashes { height: 0.9rem; border-left: 2px dashed var(--foreground); }

@media (max-width: 700px) {
  .mosaic { --dot-scale: 120px; }
  .picture, .picture.has-rows { margin-right: 1.25rem; }
}
