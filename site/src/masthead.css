.masthead {
  display: flex;
  flex-wrap: wrap;
  align-items: center;
  gap: 4px 16px;
  padding: 8px 16px;
  border-bottom: 1px solid var(--border);
}

h1 { display: flex; align-items: center; gap: 8px; margin: 0; font-size: 20px; white-space: nowrap; }
h1 :global(svg) { fill: var(--honey); }

input { flex: 1; width: auto; min-width: 0; max-width: 20em; font: italic 17px var(--font-heading); }
input:not(:hover, :focus) { border-color: transparent; background: none; box-shadow: none; }

.screens { margin: 0 0 0 auto; border: none; box-shadow: none; }
.actions { display: flex; align-items: center; gap: 2px; }

/* The name fills the first row, so that the tabs start the second. */
@media (max-width: 760px) {
  .masthead { column-gap: 4px; }
  h1 { font-size: 17px; }
  input { flex-basis: calc(100% - 200px); max-width: none; font-size: 16px; }
  .screens { gap: 10px; margin: 0; }
  .actions { gap: 0; margin-inline-start: auto; }
}

@media print {
  .masthead { display: none; }
}
