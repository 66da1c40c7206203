p { margin: 0; }
h3 { margin: 0 0 0.25rem; font-size: 0.9rem; color: var(--muted-foreground); }

.suitor {
  display: flex;
  align-items: center;
  gap: 0.6rem;
  width: 100%;
  padding: 0.4rem;
  text-align: start;
  --gem-size: 2rem;
}

.suitor:hover { background: var(--muted); }
.name { flex: 1; }
