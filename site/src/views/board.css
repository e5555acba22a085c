.board {
  display: grid;
  grid-template-columns: 1fr auto 1fr;
  gap: 1.25rem 3rem;
  align-items: start;
}

h2, dt {
  color: var(--muted-foreground);
  font-size: 0.75rem;
  font-weight: 600;
  letter-spacing: 0.09em;
  text-transform: uppercase;
}

.flight, .latest, .verdict { display: grid; gap: 0.5rem; min-width: 0; overflow-wrap: anywhere; }
.route, .answer { font-size: 1.6rem; font-weight: 700; line-height: 1.2; }
.times { display: flex; flex-wrap: wrap; gap: 0.5rem 1.5rem; margin-top: 0.25rem; }
dt { font-size: 0.68rem; }
dd { margin: 0; font-size: 1.1rem; font-variant-numeric: tabular-nums; }
.expected { font-weight: 700; }
.clock { display: flex; flex-wrap: wrap; gap: 0.25rem 0.75rem; align-items: center; color: var(--muted-foreground); }
.clock button, .flown button { background: #ffffff1f; }
.stopped span { color: var(--amber); font-weight: 600; }

/* The reason has its own line, so that naming an airport can't make it wrap and move the page. */
.flown { display: grid; gap: 0.25rem; justify-items: start; color: var(--muted-foreground); }
.flown button { height: auto; padding-block: 0.2rem; white-space: normal; text-align: start; }

.latest { width: 25rem; justify-items: center; text-align: center; }
.latest > p:last-child, #margin { color: var(--muted-foreground); }
strong { color: var(--foreground); }

.flaps {
  display: flex;
  gap: 0.07em;
  align-items: center;
  color: var(--amber);
  font: 700 4.25rem/1.2 ui-monospace, "SF Mono", Menlo, Consolas, "Liberation Sans", monospace;
  perspective: 30rem;
}

.flap {
  position: relative;
  width: 0.86em;
  text-align: center;
  border-radius: 0.1em;
  background: linear-gradient(#202c42 50%, #182236 50%);
  box-shadow: 0 2px 6px #0008, inset 0 1px #fff1;
}

.flap::after { content: ""; position: absolute; inset: calc(50% - 1px) 0 auto; border-top: 2px solid var(--night); }
.colon { margin-top: -0.12em; }
.flaps small { color: inherit; font: 600 0.8rem var(--font-sans); writing-mode: vertical-rl; }

.verdict { text-align: end; }
.answer { color: var(--kind, var(--foreground)); }
#away, #warned, #delay-grew { color: var(--amber); font-weight: 600; }
#warned :global(svg) { margin-inline-end: 0.4rem; }

@media (prefers-reduced-motion: no-preference) {
  .flap { animation: flip 0.25s ease-out; }
}

@keyframes flip {
  from { transform: rotateX(80deg); }
}

@media (max-width: 60rem) {
  .board { grid-template-columns: 1fr; }
  .latest { width: auto; justify-items: start; text-align: start; }
  .verdict { text-align: start; }
  .flight, .verdict { gap: 0.2rem; }
  .route, .answer { font-size: 1.3rem; }
  .flaps { font-size: 3.25rem; }
}
