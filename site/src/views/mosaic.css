.mosaic { --dot: light-dark(#2b3a3f, #f0e9dd); --dot-scale: 190px; }

header {
  display: flex;
  flex-wrap: wrap;
  align-items: center;
  justify-content: space-between;
  gap: 0.5rem;
}

.axes {
  display: flex;
  align-items: center;
  gap: 0.4rem;
  color: var(--muted-foreground);
  font-size: 0.9rem;
}

.axes select { width: auto; max-width: 9rem; }

/* Too many columns to name in the panel's width scroll sideways, over a bar that always shows. */
.frame {
  display: flex;
  flex: 1 0 auto;
  margin-bottom: -8px;
  padding-bottom: 8px;
  overflow: auto hidden;
}

.frame::-webkit-scrollbar { height: 0.6rem; background: var(--track); }
.frame::-webkit-scrollbar-thumb { border-radius: 0.3rem; background: var(--muted-foreground); }

.picture {
  --field: minmax(max(11rem, var(--columns) * 0.85rem), 1fr);

  display: grid;
  flex: 1;
  grid-template: auto minmax(max(22rem, var(--lines) * 0.95rem), 1fr) / 0 var(--field);
}

.picture.has-rows { margin-right: 0.625rem; grid-template-columns: max-content var(--field); }
.picture.still { --glide: 0s; }

.column-names, .row-names, .field { position: relative; }
.column-names { grid-area: 1 / 2; }
.row-names { grid-area: 2 / 1; }
.field { grid-area: 2 / 2; }

.column-names, .row-names { font-size: 0.78rem; font-weight: 600; line-height: 1.1; }

.slots { display: flex; align-items: end; min-height: 2.2em; }
.slots div { display: flex; justify-content: center; min-width: 0; transition: width var(--glide); }

.slots span {
  max-height: 14rem;
  overflow: hidden;
  text-align: center;
  text-overflow: ellipsis;
  overflow-wrap: anywhere;
}

.upright .slots span { flex: none; white-space: nowrap; writing-mode: vertical-rl; rotate: 180deg; }

.leaders { display: block; width: 100%; height: 0.7rem; margin-top: 2px; }
.upright .leaders { height: 2rem; }

.row-leaders { position: absolute; top: 0; right: 0; width: 1.25rem; height: 100%; }

.leaders path, .row-leaders path {
  fill: none;
  stroke: var(--muted-foreground);
  stroke-width: 1px;
  transition: d var(--glide);
}

/* The names all start in one cell, which is as wide as the longest. */
.row-names { display: grid; grid-template: minmax(0, 1fr) / auto; padding-right: 1.4rem; }

.row-names span {
  position: relative;
  display: grid;
  grid-area: 1 / 1;
  align-content: center;
  text-align: end;
  white-space: pre;
  transition: top var(--glide), height var(--glide);
}

.row-names .muted { font-weight: 400; }

.tile {
  --tone: var(--less);

  position: absolute;
  overflow: hidden;
  border-radius: 5px;
  background: color-mix(in oklab, var(--tone) var(--strength), var(--even));
  box-shadow: inset 0 0 0 1.5px var(--sheet);
  transition: all var(--glide);
}

.tile.more { --tone: var(--more); }
.tile:focus-visible { outline-offset: -3px; }
.tile:hover { box-shadow: inset 0 0 0 2px var(--foreground); }

.tile.no-answer, .swatch.no-answer {
  --stripe: color-mix(in oklab, var(--dot) 22%, transparent);

  background-image: repeating-linear-gradient(135deg, var(--stripe) 0 1px, transparent 1px 6px);
}

/* This is as wide as the room that a tile has left over after its weight. With none, the weight
   isn't shown. Digits are 1ch wide, and the narrow point makes up for the wider sign. */
.spare {
  position: absolute;
  top: 4px;
  left: 3px;
  width: calc(100% - 4px - 0.4rem - var(--letters) * 1ch);
  container-type: inline-size;
  font-size: 0.75rem;
  font-weight: 600;
}

@container (width <= 0px) {
  .weight { display: none; }
}

.weight {
  position: absolute;
  padding: 0 0.2rem;
  border-radius: 4px;
  background: color-mix(in oklab, var(--sheet) 88%, transparent);
  white-space: nowrap;
}

.dots {
  position: absolute;
  top: min(10px, 14%);
  left: min(10px, 14%);
  width: calc(100% - min(20px, 28%));
  height: calc(100% - min(20px, 28%));
  overflow: visible;
  pointer-events: none;
}

path {
  --diameter: calc(var(--size) * var(--dot-scale));

  stroke: var(--dot);
  stroke-width: var(--diameter);
  stroke-linecap: round;
  vector-effect: non-scaling-stroke;
  transition: stroke-width var(--glide);
}

path.hole {
  stroke: var(--sheet);
  stroke-width: max(var(--diameter) - 2.5px, var(--diameter) * 0.6);
}

path.dot-faint { stroke-opacity: 0.2; }

.target-edge {
  position: absolute;
  inset-block: -4px -8px;
  margin-left: -1px;
  border-left: 2px dashed var(--foreground);
  opacity: 0.7;
  pointer-events: none;
  transition: left var(--glide);
}

.legend {
  display: flex;
  flex-wrap: wrap;
  gap: 0.1rem 1.25rem;
  margin: 0;
  padding: 0;
  font-size: 0.8rem;
  list-style: none;
}

.legend li { display: flex; align-items: center; gap: 0.35rem; margin: 0; }

.legend i {
  flex: none;
  width: 0.6rem;
  height: 0.6rem;
  border: 1.25px solid var(--dot);
  border-radius: 50%;
}

.legend i:not(.hollow) { background: var(--dot); }

.ramp {
  width: 3.5rem;
  height: 0.6rem;
  border-radius: 2px;
  background: linear-gradient(to right, var(--less), var(--even), var(--more));
}

.swatch { width: 1.4rem; height: 0.9rem; border-radius: 2px; background-color: var(--even); }
.dashes { height: 0.9rem; border-left: 2px dashed var(--foreground); }

@media (max-width: 700px) {
  .mosaic { --dot-scale: 120px; }
  .column-names, .row-names { font-size: 0.68rem; }
  .slots span { flex: none; white-space: nowrap; writing-mode: vertical-rl; rotate: 180deg; }
  .picture, .picture.has-rows { margin-right: 1.25rem; }
}
