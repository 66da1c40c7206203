.gem { flex: none; width: var(--gem-size, 3.5rem); height: var(--gem-size, 3.5rem); }
polygon { vector-effect: non-scaling-stroke; stroke-linejoin: round; }
.outline { stroke: rgb(0 0 0 / 35%); stroke-width: 1; }
.jewel .facet { stroke: rgb(255 255 255 / 30%); stroke-width: 0.5; }
.pebble { filter: saturate(0.55) brightness(0.92); }
.ghost { opacity: 0.5; }
