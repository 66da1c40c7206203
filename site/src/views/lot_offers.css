.offer {
  display: flex;
  flex-wrap: wrap;
  align-items: center;
  gap: 0.4rem 1rem;
  margin-bottom: 0.6rem;
  padding: 0.45rem 0.5rem 0.45rem 1rem;
  border: 1px solid color-mix(in srgb, var(--tone) 35%, transparent);
  border-radius: 0.8rem;
  background: var(--card);
}

p { flex: 1 1 20rem; margin: 0; }

@media print {
  .offer { display: none; }
}
