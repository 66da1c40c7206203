.masthead {
  display: flex;
  align-items: center;
  gap: 0.8rem;
  max-width: 76rem;
  margin-inline: auto;
  padding: 1.1rem 1rem 0;
}

.masthead h1 { margin: 0; font-size: clamp(1.35rem, 4.5vw, 1.9rem); }
.masthead em { color: var(--primary-text); }
.masthead p { margin: 0; color: var(--muted-foreground); }
.emblem { display: flex; flex: none; --gem-size: 3.1rem; }
.emblem > :global(.gem:last-child) { margin: 0.6rem 0 0 -1.5rem; }

.example {
  display: flex;
  flex-wrap: wrap;
  align-items: center;
  justify-content: space-between;
  gap: 0.5rem 1rem;
  margin-bottom: 0.4rem;
  padding: 0.5rem 0.5rem 0.5rem 1rem;
  border-radius: 0.8rem;
  background: light-dark(#efe6cd, #2b2a24);
}

.example p { margin: 0; }

footer {
  display: flex;
  flex-wrap: wrap;
  align-items: center;
  justify-content: space-between;
  gap: 0.5rem 1rem;
  max-width: 76rem;
  margin-inline: auto;
  padding: 0 1rem 2rem;
}

footer p { margin: 0; color: var(--muted-foreground); }

@media print {
  .example, footer { display: none; }
}
