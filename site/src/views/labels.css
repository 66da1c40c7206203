.handed-back { display: block; color: var(--muted-foreground); white-space: normal; }
.carats { white-space: nowrap; }
