.stats { margin-block: 0 1.25rem; }

.report {
  display: grid;
  grid-template-columns: minmax(0, 1fr) min(26rem, 40%);
  align-items: start;
  gap: 1.25rem;
}

.norms { margin: 0.75rem 0 0; }
.questions { margin: 0; padding-inline-start: 1.4rem; }
.questions li { margin-block: 0 0.9rem; break-inside: avoid; }
.questions h3 { margin: 0; font-size: 1em; }
.questions p { margin: 0.1rem 0 0; }

.about {
  margin: 1rem 0 0;
  padding: 0.75rem 0.9rem;
  border-radius: 0.6rem;
  background: var(--paper);
  color: var(--muted-foreground);
}

@media (max-width: 56rem), print {
  .report { grid-template-columns: minmax(0, 1fr); }
}

@media print {
  button { display: none; }
}
