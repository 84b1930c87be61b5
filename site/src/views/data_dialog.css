.data { width: min(62rem, 100vw - 1.5rem); max-width: none; }
form { max-width: none; }
.fields { display: grid; grid-template-columns: 3fr 2fr; gap: 0.4rem 1.25rem; }

/* The fields share their rows, so the two boxes line up however the hints wrap. */
.field { display: grid; grid-row: span 4; grid-template-rows: subgrid; min-width: 0; }
header { display: flex; align-items: center; justify-content: space-between; }
footer .hint { align-self: center; }

textarea {
  width: 100%;
  height: min(19rem, 38vh);
  max-height: none;
  field-sizing: fixed;
  font: 0.8rem / 1.5 ui-monospace, Menlo, Consolas, monospace;
  white-space: pre;
  resize: none;
}

@media (max-width: 700px) {
  .fields { grid-template-columns: minmax(0, 1fr); }
  textarea { height: 8rem; }
}
