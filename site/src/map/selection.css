.halo { fill: none; stroke: var(--pencil); stroke-width: 2; stroke-linejoin: round; }
