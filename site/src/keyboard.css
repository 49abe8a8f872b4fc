.help { width: min(46rem, 100vw - 2rem); max-width: none; }
.help :global(dl) { display: block; columns: 2 17rem; column-gap: 2rem; }
.help :global(dl > *) { break-inside: avoid; }
