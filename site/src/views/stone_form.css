header { display: flex; align-items: center; justify-content: space-between; gap: 1rem; }
h2 { margin: 0; font-size: 1.35rem; }

.preview {
  display: flex;
  padding: 0.25rem;
  border-radius: 0.7rem;
  background: var(--velvet);
  --gem-size: 3.75rem;
}

.fields { display: grid; grid-template-columns: repeat(2, minmax(0, 1fr)); align-items: end; gap: 0.75rem; }
.fields.three { grid-template-columns: repeat(3, minmax(0, 1fr)); }
.fields :is(input, select) { width: 100%; min-width: 0; }
.alert { margin: 0; }
.clash { display: grid; justify-items: start; gap: 0.5rem; }
.clash p, .notice { margin: 0; }
.notice { min-height: 1.4em; color: var(--muted-foreground); }
