#board {
  position: relative;
  min-height: 0;
  overflow: clip;
  background: var(--paper);
  border: 1px solid var(--border);
  border-radius: var(--radius);
}

#map { display: block; margin: auto; overflow: visible; background: var(--paper); touch-action: none; user-select: none; }
#map.drawing, #map.drawing :global(*) { cursor: crosshair; }
