header { display: flex; flex-wrap: wrap; align-items: center; justify-content: space-between; gap: 0.5rem; }
.axes { display: flex; align-items: center; gap: 0.4rem; color: var(--muted-foreground); font-size: 0.9rem; }
.axes select { width: auto; max-width: 9rem; }

.picture { display: grid; flex: 1; grid-template: 2rem minmax(22rem, 1fr) / 0 minmax(0, 1fr); }
.picture.has-rows { grid-template-columns: 3.75rem minmax(0, 1fr); }

.column-names, .row-names, .field { position: relative; }
.column-names { grid-area: 1 / 2; }
.row-names { grid-area: 2 / 1; }
.field { grid-area: 2 / 2; container-type: size; }

.column-names span, .row-names span {
  position: absolute;
  display: grid;
  overflow: hidden;
  font-size: 0.78rem;
  font-weight: 600;
  line-height: 1.1;
  transition: all var(--glide);
}

.column-names span { display: block; bottom: 0.3rem; max-height: 2.2em; padding-inline: 2px; text-align: center; text-overflow: ellipsis; }

/* The last name can lean into the panel's padding. */
.column-names span:last-child { min-width: 3.1rem; padding: 0; }
.row-names span { inset-inline: 0 0.4rem; align-content: center; text-align: end; grid-template-columns: minmax(0, 1fr); overflow-wrap: anywhere; }

.tile {
  --tone: var(--less);

  position: absolute;
  overflow: hidden;
  border-radius: 5px;
  background: color-mix(in oklab, var(--tone) var(--strength), var(--even));
  box-shadow: inset 0 0 0 1.5px var(--sheet);
  transition: all var(--glide);
}

.tile.more { --tone: var(--more); }
.tile:hover { box-shadow: inset 0 0 0 2px var(--foreground); }

.weight {
  position: absolute;
  top: 4px;
  left: 4px;
  padding: 0 0.3rem;
  border-radius: 4px;
  background: color-mix(in oklab, var(--sheet) 88%, transparent);
  font-size: 0.75rem;
  font-weight: 600;
}

.dots { position: absolute; inset: min(10px, 14%); pointer-events: none; }

i { border: 1.25px solid currentColor; border-radius: 50%; background: currentColor; color: light-dark(#2b3a3f, #f0e9dd); }
i.hollow { background: color-mix(in oklab, var(--sheet) 75%, transparent); }
i.unanswered { border-style: dotted; background: transparent; opacity: 0.4; }

.dots i {
  position: absolute;
  width: calc(var(--size) * (19cqw + 19cqh));
  aspect-ratio: 1;
  translate: -50% -50%;
  transition: width var(--glide);
}

.target-edge {
  position: absolute;
  inset-block: -4px -8px;
  margin-left: -1px;
  border-left: 2px dashed var(--foreground);
  opacity: 0.7;
  pointer-events: none;
}

.legend { display: flex; flex-wrap: wrap; gap: 0.1rem 1.25rem; margin: 0; padding: 0; font-size: 0.8rem; list-style: none; }
.legend li { display: flex; align-items: center; gap: 0.35rem; margin: 0; }
.legend i { flex: none; width: 0.6rem; height: 0.6rem; }
.ramp { width: 3.5rem; height: 0.6rem; border-radius: 2px; background: linear-gradient(to right, var(--less), var(--even), var(--more)); }
.dashes { height: 0.9rem; border-left: 2px dashed var(--foreground); }
