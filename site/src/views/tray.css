.tray {
  --row: 4.6rem;
  margin: 0;
  padding: 1.1rem 1.25rem;
  border: 0;
  border-radius: 1.1rem;
  color: #eef1f7;
  background: radial-gradient(120% 80% at 50% 0%, #1f2d4a, #0f1626 75%);
  box-shadow: inset 0 0 0 1px rgb(255 255 255 / 8%), 0 12px 30px -18px #0f1626;
}

.sides {
  display: grid;
  grid-template-columns: minmax(0, 13.5rem) minmax(2.25rem, 1fr) minmax(0, 13.5rem);
}

h2 { margin: 0 0 0.5rem 0.5rem; font-size: 1.1rem; color: #e9d9ae; }
ul { margin: 0; padding: 0; list-style: none; }
li { height: var(--row); margin: 0; padding-block: 0.15rem; }
.rough { grid-column: 1; }
.polished { grid-column: 3; }

.lot {
  margin: 0 -0.5rem 0.7rem;
  padding: 0.3rem 0.5rem;
  border-radius: 0.9rem;
  background: color-mix(in srgb, var(--tone) 9%, transparent);
  box-shadow: inset 0 0 0 1.5px color-mix(in srgb, var(--tone) 60%, transparent);
}

.lot-name {
  display: flex;
  align-items: center;
  justify-content: space-between;
  gap: 0.5rem;
  width: 100%;
  min-height: 2.75rem;
  margin-block: 0.15rem;
  padding: 0 0.5rem;
  border-radius: 0.7rem;
}

.lot-name :global(.verdict) { font-size: 1em; }

.tile {
  display: flex;
  align-items: center;
  justify-content: start;
  gap: 0.5rem;
  width: 100%;
  height: 100%;
  padding: 0 0.5rem;
  border-radius: 0.7rem;
  text-align: start;
  background: rgb(255 255 255 / 4%);
  --gem-size: 4rem;
}
:is(.tile, .lot-name):hover { background: rgb(255 255 255 / 9%); }

:is(.tile, .lot-name)[aria-pressed="true"] {
  background: rgb(255 255 255 / 13%);
  box-shadow: inset 0 0 0 1.5px #e9d9ae;
}

.words { display: grid; min-width: 0; line-height: 1.25; font-variant-numeric: tabular-nums; }
.words > * { overflow: hidden; text-overflow: ellipsis; white-space: nowrap; }
.words small { color: #b4bdd0; }

/* The picture takes its height from the longer list, and adds none of its own. */
.threads { grid-column: 2; width: 100%; height: 0; min-height: 100%; overflow: visible; }

path {
  fill: none;
  stroke: var(--tone);
  stroke-width: 2;
  stroke-linecap: round;
  opacity: 0.6;
  vector-effect: non-scaling-stroke;
}

path[data-tone="likely"] { stroke-dasharray: 9 6; }
path[data-tone="uncertain"] { stroke-dasharray: 1 6; stroke-width: 2.5; }
path.lit { stroke-width: 3.5; opacity: 1; }

.legend {
  display: flex;
  flex-wrap: wrap;
  justify-content: center;
  gap: 0.25rem 1.25rem;
  margin: 0.9rem 0 0;
  font-size: 0.82rem;
  color: #b4bdd0;
}

.legend span::before {
  content: "";
  display: inline-block;
  width: 1.6rem;
  margin-inline-end: 0.4rem;
  vertical-align: middle;
  border-top: 2.5px solid var(--tone);
}

.legend [data-tone="likely"]::before { border-top-style: dashed; }
.legend [data-tone="uncertain"]::before { border-top-style: dotted; }

@media (max-width: 36rem) {
  .tray {
    margin-inline: -0.5rem;
    padding: 0.75rem 0.4rem;
    font-size: 0.85rem;
  }

  .sides { grid-template-columns: minmax(0, 1fr) 2.25rem minmax(0, 1fr); }
  .lot { margin-inline: -0.25rem; padding-inline: 0.25rem; }
  .tile { --gem-size: 2.5rem; gap: 0.2rem; padding: 0 0.2rem; }

  /* The strip is too narrow to tell lines apart, so only those of what's picked stand out. */
  path { opacity: 0.12; }
  path.lit { stroke-width: 3; }
  path.lit[data-tone="likely"] { stroke-dasharray: 12 5; }
  path.lit[data-tone="uncertain"] { stroke-dasharray: 0.1 4.5; }
  .tile.lit { box-shadow: inset 0 0 0 2px var(--tone); }
}
