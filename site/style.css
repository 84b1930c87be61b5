@import "stet/look";

@palette { color: #1c6470; gray: warm }

:root {
  --font-size: 15px;
  --font-heading: "Iowan Old Style", Charter, Georgia, "Liberation Serif", serif;
  --radius: 8px;

  --paper: light-dark(#f7f3ec, #191715);
  --sheet: light-dark(#fffdf9, #23201d);
  --track: light-dark(#ece6db, #36322d);

  /* Blue always means "counts less", orange "counts more", green "on target" and red "off". */
  --less: light-dark(#4f9ab8, #3583a6);
  --even: light-dark(#eee7d9, #413c35);
  --more: light-dark(#ee7f2d, #c4601a);
  --on: light-dark(#27795a, #62c29b);
  --off: light-dark(#b93f43, #f08a8a);

  --glide: 650ms cubic-bezier(0.3, 0, 0.2, 1);
}

@media (prefers-reduced-motion: reduce) {
  :root { --glide: 0s; }
}

html, body { background: var(--paper); }

/* A control that gets the focus scrolls clear of the step bar, which stays at the top. */
html { scroll-padding-top: 7rem; }
body { font-variant-numeric: tabular-nums; }
h1, h2 { font-family: var(--font-heading); letter-spacing: -0.01em; }

.panel {
  /* Tables and sortable lists take their color from this. */
  --background: var(--sheet);

  display: flex;
  flex-direction: column;
  gap: 0.75rem;
  min-width: 0;
  padding: 1rem 1.125rem;
  border: 1px solid var(--border);
  border-radius: 12px;
  background: var(--sheet);
}

.panel h2, dialog h2 { font-size: 1.3rem; }
h2, h3, h4 { margin-block: 0; }
.hint { color: var(--muted-foreground); font-size: 0.85rem; }
