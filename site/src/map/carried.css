.landing { pointer-events: none; }
.reach { fill: none; stroke: var(--ink); stroke-width: 1.2; stroke-dasharray: 4 4; }
.faint { opacity: 0.6; }
.cross { stroke: var(--alarm); stroke-width: 3; stroke-linecap: round; }
.note { fill: var(--alarm); }
.refusal { fill: var(--paper); font-size: 13px; text-anchor: middle; dominant-baseline: central; }

.in-hand { position: fixed; z-index: 10; width: 36px; translate: -50% -50%; pointer-events: none; }
