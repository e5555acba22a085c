.place { display: flex; flex-direction: row; gap: 0.5rem; align-items: baseline; color: var(--muted-foreground); font-weight: 400; }
.place input { width: 4.75rem; color: var(--foreground); }

/* On a phone each standby has several rows of fields, so a line shows where the next begins. */
@media (max-width: 36rem) {
  .standby + .standby { margin-top: 0.5rem; padding-top: 1rem; border-top: 1px solid var(--border); }
}
