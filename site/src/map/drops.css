.boards { fill: var(--timber); stroke: var(--paper); stroke-width: 2; paint-order: stroke; }
.hives { fill: var(--honey); }
.gaps { stroke: var(--timber); stroke-width: 1.5; }
.count { fill: var(--timber); font-size: 14px; }
.count.long { font-size: 10px; }
text { font-weight: bold; text-anchor: middle; dominant-baseline: central; }

.range { fill: var(--honey); fill-opacity: 0.05; stroke: var(--range-edge); stroke-width: 0.6; }

.drop { cursor: grab; }
