.place { display: flex; flex-direction: row; gap: 0.5rem; align-items: baseline; color: var(--muted-foreground); font-weight: 400; }
.place input { width: 4.75rem; color: var(--foreground); }
