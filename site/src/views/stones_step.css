.lists {
  display: grid;
  grid-template-columns: repeat(auto-fit, minmax(min(100%, 28rem), 1fr));
  align-items: start;
  gap: 1.25rem;
}

small { display: block; color: var(--muted-foreground); overflow-wrap: anywhere; }
.actions { display: flex; justify-content: end; }
.actions button { margin: 0; }
