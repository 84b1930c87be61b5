figure { margin: 1rem 0 0; }
.plot { position: relative; height: 8rem; }
svg { display: block; width: 100%; height: 100%; }
.above { fill: var(--more); }
.below { fill: var(--less); }
figcaption { margin-top: 0.25rem; }

.level {
  position: absolute;
  inset-inline: 0;
  border-bottom: 1px dashed var(--muted-foreground);
  color: var(--muted-foreground);
  font-size: 0.78rem;
  text-align: end;
}

.groups { font-size: 0.88rem; }
