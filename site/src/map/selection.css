.halo { fill: none; stroke: var(--pencil); stroke-width: 2; stroke-linejoin: round; pointer-events: none; }
.halo.broad { stroke-width: 20; stroke-linecap: round; opacity: 0.25; }
.handle { fill: var(--paper); stroke: var(--pencil); stroke-width: 2; cursor: move; }
