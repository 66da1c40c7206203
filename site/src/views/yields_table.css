small { display: block; color: var(--muted-foreground); }
.back + .back { margin-top: 0.35rem; }
.yield :global(.verdict) { font-size: 1em; }
.lot-pieces { display: grid; gap: 0.35rem; }
