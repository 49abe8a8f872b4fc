.board {
  min-height: 0;
  overflow: hidden;
  background: var(--paper);
  border: 1px solid var(--border);
  border-radius: var(--radius);
}

#map { display: block; margin: auto; background: var(--paper); touch-action: none; user-select: none; }
