.progress { min-height: 2.5rem; margin-bottom: 0.6rem; }
.progress p { margin: 0; }

.bench {
  display: grid;
  grid-template-columns: minmax(0, 1fr) min(26rem, 40%);
  align-items: start;
  gap: 1.25rem;
}

aside {
  position: sticky;
  top: calc(var(--warning-height) + 1rem);
  max-height: calc(100dvh - var(--warning-height) - 2rem);
  overflow: auto;
  padding: 1.1rem;
  border: 1px solid var(--border);
  border-radius: 1.1rem;
  background: var(--card);
}

.panel { display: grid; gap: 0.8rem; outline: none; }
.panel h2 { margin: 0; font-size: 1.3rem; }

.back {
  position: sticky;
  top: 0;
  z-index: 1;
  width: 100%;
  margin-bottom: 0.6rem;
  background: var(--well);
  box-shadow: 0 2px 8px rgb(0 0 0 / 15%);
}

@media (max-width: 56rem) {
  .bench { grid-template-columns: minmax(0, 1fr); }
  aside { display: none; }
}
