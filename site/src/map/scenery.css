path { fill: none; stroke-linejoin: round; }
text { fill: var(--ink); text-anchor: middle; }

.block { fill: var(--field); fill-rule: evenodd; stroke: var(--field-edge); stroke-width: 0.8; }

/* The dashes have no length, so each is a dot, in the middle of a tree's 10 m of ground. */
.trees {
  stroke: var(--leaf);
  stroke-width: var(--tree-size);
  stroke-linecap: round;
  stroke-dasharray: 0 10;
  stroke-dashoffset: 5;
}
.trees.blossom { stroke: var(--blossom); stroke-width: calc(var(--tree-size) * 0.55); translate: -1px -1px; }
.trees.bare { stroke: var(--bare-leaf); stroke-width: calc(var(--tree-size) + 0.5px); }
.hatching { stroke-width: 10; }
.hatch-line { stroke: var(--hatch); stroke-width: 0.9; }

.track, .track-edge { stroke-linecap: round; }
.track-edge { stroke: var(--ink); stroke-width: 13.6; }
.track-edge.dirt { stroke-dasharray: 5 4; stroke-linecap: butt; }
.track { stroke: var(--gravel); stroke-width: 12; }
.track.dirt { stroke: var(--dirt); }
.track.closed { stroke: #6a6d73; }
.track.closed.dirt { stroke: light-dark(#5d4630, #35261a); }
.track-name { font-size: 9px; letter-spacing: 0.04em; dominant-baseline: central; }

/* A name can be longer than its closed track, so it carries its own dark ground. */
.track-name.reversed { fill: #fff; stroke: #35261a; stroke-width: 4; stroke-linejoin: round; paint-order: stroke; }

.buffer { fill: var(--buffer); stroke: var(--alarm); stroke-width: 0.9; stroke-dasharray: 9 3 1.5 3; }
.walls, .roof { fill: var(--paper); stroke: var(--ink); stroke-width: 1; }
.roof { fill: var(--roof); }
.solid { fill: var(--ink); }
.posts { stroke: var(--ink); stroke-width: 7; stroke-linecap: round; }

.between-edges { transform-box: fill-box; }

.caption {
  font: italic 12px var(--font-heading);
  stroke: var(--paper);
  stroke-width: 2.5;
  stroke-linejoin: round;
  paint-order: stroke;
}
.locked { stroke-width: 4; }
.buffer-size { fill: var(--alarm); }

.plaque rect { fill: var(--paper); stroke: var(--field-edge); stroke-width: 0.6; }
.plaque-name { font: bold 14px var(--font-heading); }
.plaque-detail { font-size: 10.5px; }
.plaque-detail.short { fill: var(--alarm); }
