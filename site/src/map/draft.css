path, circle { stroke: var(--pencil); stroke-width: 2; pointer-events: none; }
path { fill: none; stroke-dasharray: 6 4; }
.area { fill: var(--pencil); fill-opacity: 0.12; fill-rule: evenodd; }
circle { fill: var(--paper); }
.crosshair path { stroke-dasharray: none; }
