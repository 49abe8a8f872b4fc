path { fill: none; stroke-linecap: round; stroke-linejoin: round; }
path, g { pointer-events: none; }

.lost-trees { stroke: var(--water); stroke-width: 7.5; stroke-dasharray: 0 10; stroke-dashoffset: 5; opacity: 0.75; }

.refuge rect { fill: none; stroke: var(--ink); stroke-width: 1.4; stroke-dasharray: 3 2.5; }
.refuge rect.vacant { fill: var(--honey); fill-opacity: 0.45; }
.refuge path { stroke: var(--ink); stroke-width: 1.8; }

.stranded circle { fill: var(--alarm); }
.stranded .ring { fill: none; stroke: var(--alarm); stroke-width: 2.5; }
.stranded text { fill: var(--paper); font-size: 11px; font-weight: bold; text-anchor: middle; dominant-baseline: central; }

.shower {
  position: absolute;
  inset: -240px;
  background:
    radial-gradient(1px 11px at 20px 30px, #4d7fb377 60%, transparent) 0 0 / 67px 120px,
    radial-gradient(1px 8px at 60px 20px, #4d7fb355 60%, transparent) 0 0 / 103px 60px,
    #4d7fb314;
  rotate: 12deg;
  pointer-events: none;
}

/* The rain falls for a moment, and then holds still so that the map can be read. */
@media (prefers-reduced-motion: no-preference) {
  .shower { animation: fall 0.4s linear 8; }
}
@keyframes fall { to { transform: translateY(120px); } }
