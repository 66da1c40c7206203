.yield-bar {
  position: relative;
  display: block;
  min-width: 7rem;
  height: 0.5rem;
  margin-block: 0.3rem;
  border-radius: 1rem;
  background: var(--well);
  print-color-adjust: exact;
}

.usual { position: absolute; inset-block: 0; background: light-dark(#9fd0b4, #3d7a5b); }

.mark {
  position: absolute;
  top: 50%;
  width: 0.75rem;
  height: 0.75rem;
  translate: -50% -50%;
  rotate: 45deg;
  border: 2px solid var(--card);
  border-radius: 2px;
  background: var(--foreground);
}

.figure { margin: 0; }
.figure b { font-size: 1.2rem; font-variant-numeric: tabular-nums; }
.note { margin: 0; font-size: 0.9em; }
small, .note { color: var(--muted-foreground); }
