.panel-heading { display: flex; align-items: center; gap: 0.75rem; --gem-size: 4.25rem; }
.panel-heading div { min-width: 0; }
.panel-heading h2 { margin: 0; font-size: 1.3rem; }
.panel-heading p { margin: 0; color: var(--muted-foreground); overflow-wrap: anywhere; }
.advice { margin: 0; }

.pairing {
  display: grid;
  grid-template-columns: auto minmax(0, 1fr);
  gap: 0.5rem 0.9rem;
  padding: 0.8rem;
  border: 1px solid color-mix(in srgb, var(--tone) 35%, transparent);
  border-radius: 0.8rem;
  background: color-mix(in srgb, var(--tone) 4%, transparent);
  --gem-size: 6rem;
}

.pairing > header {
  grid-column: 1 / -1;
  display: flex;
  align-items: baseline;
  justify-content: space-between;
  gap: 0.5rem;
}

.pairing h3 { margin: 0; font-size: 1rem; }
.pairing > :global(.gem) { border-radius: 0.6rem; background: var(--velvet); }
.details { display: grid; gap: 0.5rem; }
.reasons { margin: 0; padding-inline-start: 1.1rem; }
.reasons li { margin: 0; }

.lot-choice {
  display: grid;
  gap: 0.5rem;
  padding: 0.8rem;
  border: 1px solid var(--border);
  border-radius: 0.8rem;
}

.lot-choice h3 { margin: 0; font-size: 1rem; }
.lot-choice small { color: var(--muted-foreground); }

.others { margin: 0; padding: 0; list-style: none; }

.others li {
  display: flex;
  flex-wrap: wrap;
  align-items: center;
  justify-content: space-between;
  gap: 0.5rem;
  margin: 0;
  padding-block: 0.35rem;
}

.others li > span { flex: 1 1 11rem; }
.others b { font-weight: 600; }
.others small { display: block; color: var(--muted-foreground); }
