.question { display: grid; gap: 0.75rem; max-width: none; }
h3 { font-size: 1.35rem; line-height: 1.25; outline: none; overflow-wrap: anywhere; }
.answers { display: flex; flex-wrap: wrap; gap: 0.5rem; align-items: end; }
input { width: 8rem; }

.quick {
  flex: 1 1 auto;
  height: auto;
  min-height: 2.9rem;
  border-color: var(--ring);
  color: var(--primary-text);
  background: var(--selected);
  font-size: 1rem;
  font-weight: 600;
  white-space: normal;
}

.quick:hover { color: var(--primary-foreground); background: var(--primary); }
