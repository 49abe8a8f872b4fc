svg { display: block; width: 100%; height: auto; }
path, circle { fill: var(--paper); stroke: var(--ink); stroke-width: 0.8; stroke-linejoin: round; }
.ground { fill: none; }
.cab { fill: var(--roof); }
.tire { fill: var(--timber); }
.hives { fill: var(--honey); }
.vacant { fill: none; stroke-dasharray: 2 2; opacity: 0.3; }
.berth-number { fill: var(--ink); font-size: 13px; font-weight: bold; text-anchor: middle; }
