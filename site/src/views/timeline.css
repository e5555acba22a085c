.lanes { display: grid; gap: 0.55rem; }
.heading, .lane { display: grid; grid-template-columns: 9rem 1fr 11rem; gap: 0.15rem 1.25rem; align-items: center; }
.who, .last { display: grid; line-height: 1.3; overflow-wrap: anywhere; }
.who small, .heading, .last strong small { color: var(--muted-foreground); font-weight: 400; }
.last { text-align: end; font-variant-numeric: tabular-nums; }
.last strong { font-size: 1.05rem; }

.span, .schedule { color: var(--muted-foreground); font-size: 0.8rem; overflow-wrap: anywhere; }
.span { grid-column: 2; font-size: 0.75rem; }

.ticks { position: relative; grid-column: 2; height: 1.1rem; font-size: 0.75rem; }
.ticks span { position: absolute; translate: -50%; }

.track { position: relative; height: 2.25rem; }
.track span { position: absolute; inset-block: 0; box-sizing: border-box; }

.allowed { border-radius: 0.3rem 0 0 0.3rem; background: color-mix(in srgb, var(--success-mark) 20%, transparent); }
.open { background: repeating-linear-gradient(120deg, color-mix(in srgb, var(--input) 45%, transparent) 0 2px, transparent 2px 6px); }
.duty, .worked { background: var(--input); }
.leg { border-radius: 0.2rem; color: var(--primary-foreground); background: var(--primary); }
.over { background: var(--destructive-fill); }
.extension { background: var(--warning-mark); }

.track .duty { inset-block: calc(50% - 1px); }
.track .worked { inset-block: 0.85rem; border-radius: 0.3rem; }
.track .leg { z-index: 1; inset-block: 0.5rem; overflow: hidden; font-size: 0.7rem; font-weight: 600; line-height: 1.25rem; text-align: center; white-space: nowrap; }
.track .over, .track .extension { inset-block: auto 0; height: 0.35rem; min-width: 3px; }
.limit { width: 2px; translate: -100%; background: var(--success); }

@media (prefers-reduced-motion: no-preference) {
  .track span { transition: left 0.2s, width 0.2s; }
}

.legend { display: flex; flex-wrap: wrap; gap: 0.3rem 1.25rem; padding: 0; color: var(--muted-foreground); font-size: 0.8rem; list-style: none; }
.legend li { display: flex; gap: 0.4rem; align-items: center; margin: 0; }
.legend i { width: 1.1rem; height: 0.7rem; border-radius: 0.15rem; }

@media (max-width: 46rem) {
  .heading, .lane { grid-template-columns: 1fr auto; }
  .track, .ticks { grid-area: 2 / 1 / auto / -1; margin-inline: 0.5rem; }
  .span { grid-column: 1 / -1; }
  .heading .last { grid-column: 2; }
  .ticks { font-size: 0.65rem; }
  .track .leg { font-size: 0; }
}
