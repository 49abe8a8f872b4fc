#board {
  position: relative;
  min-height: 0;
  overflow: clip;
  background: var(--muted);
  border: 1px solid var(--border);
  border-radius: var(--radius);
}

/* The map would cover a ring that was inside its frame. */
#board :global(.zoomable-frame) { outline: none; }
#board:has(:global(.zoomable-frame:focus-visible)) { outline: 2px solid var(--range-edge); }

#map { display: block; margin: auto; background: var(--paper); touch-action: none; user-select: none; }
#map.drawing, #map.drawing :global(*) { cursor: crosshair; }

/* The zoom buttons can lie over the map, where any finger may be part of a pinch. */
#board :global(button) { touch-action: none; }

/* The board is taller than the map here, which leaves the zoom buttons room of their own. */
@media (width < 900px) {
  #board { height: calc((100vw - 32px) * 2 / 3 + 96px); }
}
