.toolbar {
  display: grid;
  grid-template-columns: minmax(0, 1fr) auto minmax(0, 1fr);
  align-items: center;
  gap: 0.25rem 1rem;
  margin-bottom: 0.9rem;
  border-bottom: 1px solid var(--border);
}

.toolbar :global([role="tablist"]) {
  justify-content: center;
  gap: 1.75rem;
  border: 0;
  box-shadow: none;
}

.toolbar :global([role="tab"]) { min-height: 2.9rem; font-size: 1.05rem; }

.toolbar :global(.parcel-name) {
  justify-self: start;
  max-width: 100%;
  margin-inline-start: -0.7rem;
  font-size: 1.05rem;
  font-weight: 600;
}

.toolbar :global(.parcel-name span) {
  overflow: hidden;
  text-overflow: ellipsis;
  white-space: nowrap;
}

.history { display: flex; justify-self: end; }

.step::before {
  content: attr(data-number);
  display: grid;
  place-items: center;
  width: 1.35rem;
  height: 1.35rem;
  border-radius: 50%;
  font-size: 0.78rem;
  background: var(--well);
}

:global([aria-selected="true"]) .step::before {
  color: var(--primary-foreground);
  background: var(--primary);
}

.onward { margin: 1.5rem 0 0; text-align: center; }

@media (max-width: 44rem) {
  .toolbar { grid-template-columns: minmax(0, 1fr) auto; }
  .toolbar :global([role="tablist"]) { grid-area: 2 / 1 / auto / -1; gap: 1.25rem; }
}

@media print {
  .history, .onward, .toolbar :global([role="tablist"]) { display: none; }
}
