.halo { fill: none; stroke: var(--pencil); stroke-width: 2; stroke-linejoin: round; pointer-events: none; }
.halo.broad { stroke-width: 20; stroke-linecap: round; opacity: 0.25; }
