.tools { display: flex; flex-wrap: wrap; gap: 2px; }
button[aria-pressed="true"] { background: var(--honey); color: var(--timber); }

.swatch { width: 18px; height: 8px; border-block: 1px solid var(--ink); background: var(--gravel); rotate: -35deg; }
.swatch.dirt { border-block-style: dashed; background: var(--dirt); }

@media (max-width: 640px) {
  .tools { flex-wrap: nowrap; }
  button {
    flex: 1;
    flex-direction: column;
    justify-content: start;
    gap: 3px;
    min-width: 0;
    padding: 6px 0;
    font-size: 11px;
    line-height: 1.1;
    white-space: normal;
  }
  .swatch { margin-block: 4px; }
}
