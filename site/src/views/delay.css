.delay { display: grid; grid-template-columns: auto minmax(0, 1fr); gap: 0 1.25rem; align-items: start; }

label {
  display: flex;
  flex-direction: column;
  grid-row: span 3;
  align-items: start;
  gap: 0.2rem;
  color: var(--muted-foreground);
  font-size: 0.68rem;
  font-weight: 600;
  letter-spacing: 0.09em;
  text-transform: uppercase;
}

label :global(.field) { color: var(--foreground); font-size: var(--font-size, 0.9rem); font-weight: 400; letter-spacing: 0; text-transform: none; }

.caption { padding-inline: 0.4rem; color: var(--muted-foreground); font-size: 0.8rem; line-height: 1.3; }

/* The track is inset by half of the thumb, so that the thumb's middle is over its own minute. */
.slider { position: relative; height: 1.9rem; }
.periods { position: absolute; inset: 0.65rem 0.4rem; display: flex; overflow: hidden; border-radius: 1rem; background: var(--accent); }
.periods span { flex-basis: 0; background: var(--kind); }
.periods [data-kind="none"] { opacity: 0.45; }

.slider input { position: absolute; inset: 0; width: 100%; height: 100%; margin: 0; background: none; cursor: ew-resize; appearance: none; }
.slider input::-webkit-slider-runnable-track { height: auto; background: none; }
.slider input::-moz-range-track { background: none; }
.slider input::-webkit-slider-thumb { width: 0.8rem; height: 1.7rem; margin: 0; border: 2px solid var(--night); border-radius: 0.4rem; background: #fff; box-shadow: none; appearance: none; }
.slider input::-moz-range-thumb { box-sizing: border-box; width: 0.8rem; height: 1.7rem; border: 2px solid var(--night); border-radius: 0.4rem; background: #fff; }

.outlook { display: flex; flex-wrap: wrap; gap: 0.1rem 1.25rem; padding: 0 0.4rem; color: var(--muted-foreground); list-style: none; }
.outlook li { margin: 0; }
.outlook [data-kind]::before { content: ""; display: inline-block; width: 0.6rem; height: 0.6rem; margin-inline-end: 0.4rem; border-radius: 50%; background: var(--kind); }
.outlook [aria-current="true"] { color: var(--foreground); }
.outlook small { color: inherit; }

@media (max-width: 46rem) {
  .delay { grid-template-columns: minmax(0, 1fr); gap: 0.3rem; }
  label { flex-direction: row; grid-row: auto; gap: 0.75rem; align-items: baseline; }
}
