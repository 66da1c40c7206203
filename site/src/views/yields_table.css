small { display: block; color: var(--muted-foreground); }
:is(.back, .lot-stones) + .back { margin-top: 0.35rem; }
.yield :global(.verdict) { font-size: 1em; }
