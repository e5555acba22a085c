/* The reason can appear in the middle of a click elsewhere, so it mustn't move anything. */
.copy { position: relative; display: flex; margin-inline-start: auto; }
.copy small { position: absolute; inset: 100% 0 auto auto; margin-top: -0.2rem; line-height: 1; white-space: nowrap; }

.chosen {
  display: grid;
  gap: 0.4rem;
  padding: 0.8rem 1rem;
  border: 1px solid var(--kind);
  border-radius: 0.6rem;
  background: color-mix(in srgb, var(--kind) 8%, transparent);
  overflow-wrap: anywhere;
}

.provisional { border-style: dashed; background: none; }
h3 { display: flex; gap: 0.5rem; align-items: center; color: var(--kind); font-size: 1.35rem; }
ul { display: grid; gap: 0.15rem; padding: 0; list-style: none; font-size: 1rem; }
li { margin: 0; }

.warnings { gap: 0.4rem; overflow-wrap: anywhere; }

.others { display: grid; gap: 0.5rem; color: var(--muted-foreground); overflow-wrap: anywhere; }
.others > div { display: grid; grid-template-columns: 8.5rem 1fr; gap: 0 0.75rem; align-items: start; }
dt { display: flex; gap: 0.4rem; align-items: center; font-weight: 600; }
.possible { color: var(--foreground); }
.possible dt { color: var(--kind); }

@media (max-width: 30rem) {
  .others > div { grid-template-columns: 1fr; }
}
