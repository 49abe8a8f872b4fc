svg { display: block; width: 100%; height: auto; }

.way { fill: none; stroke: var(--ink); stroke-width: 1.6; stroke-linejoin: round; }
.arrow { fill: var(--ink); }

.leader { stroke: var(--ink); stroke-width: 0.8; }
.pallet { fill: var(--ink); stroke: var(--paper); stroke-width: 1; }
circle, rect { fill: var(--paper); stroke: var(--ink); stroke-width: 1; }
text { fill: var(--ink); font: bold 15px var(--font-heading); text-anchor: middle; dominant-baseline: central; }

/* The paper around each letter is wide enough to close the gaps between words, in any font. */
.track-name {
  font: 14px var(--font-heading);
  stroke: var(--paper);
  stroke-width: 9;
  stroke-linejoin: round;
  paint-order: stroke;
}

.key { display: flex; flex-wrap: wrap; justify-content: center; gap: 2px 9px; margin: 0; padding: 0; list-style: none; }
.key li { display: flex; align-items: center; gap: 3px; margin: 0; font-style: normal; }
.key svg { width: 25px; }
