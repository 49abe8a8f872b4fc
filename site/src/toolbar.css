.tools { display: flex; flex-wrap: wrap; gap: 2px; }
button[aria-pressed="true"] { background: var(--honey); color: var(--timber); }
