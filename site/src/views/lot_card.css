article {
  display: grid;
  gap: 0.5rem;
  padding: 0.8rem;
  border: 1px solid color-mix(in srgb, var(--tone) 35%, transparent);
  border-radius: 0.8rem;
  background: color-mix(in srgb, var(--tone) 4%, transparent);
}

header { display: flex; align-items: baseline; justify-content: space-between; gap: 0.5rem; }
h3 { margin: 0; font-size: 1rem; }
p { margin: 0; }
