h2 { margin: 0; font-size: 1.35rem; }
p { margin: 0; }
.lists { display: grid; grid-template-columns: repeat(2, minmax(0, 1fr)); align-items: start; gap: 1rem; }
fieldset { display: grid; justify-items: start; gap: 0.35rem; min-width: 0; margin: 0; }
label { display: flex; align-items: center; gap: 0.6rem; width: 100%; font-weight: normal; line-height: 1.25; }
label:has(:disabled) { opacity: 0.6; }
input { flex: none; }
small { display: block; color: var(--muted-foreground); }

/* The reason for a refusal stays in sight, however long the lists are. */
.foot {
  position: sticky;
  bottom: -1.5rem;
  display: grid;
  gap: 0.6rem;
  margin-bottom: -1.5rem;
  padding-block: 0.6rem 1.5rem;
  background: var(--popover);
}

footer { display: flex; align-items: center; gap: 0.5rem; }
.counts { flex: 1; }
