.tools { display: flex; flex-wrap: wrap; gap: 2px; }
button[aria-pressed="true"] { background: var(--honey); color: var(--timber); }

.swatch { width: 18px; height: 8px; border-block: 1px solid var(--ink); background: var(--gravel); rotate: -35deg; }
.swatch.dirt { border-block-style: dashed; background: var(--dirt); }
