@import "stet/look";

@palette { color: #1f4fa8; gray: cool }

:root {
  --night: #0b1322;
  --amber: #ffc94d;
}

html, body { background: var(--sidebar); }
h1, h2, h3, p, dl, dd, ul, ol { margin: 0; }

/* Each kind of plan has one color, wherever it shows. */
[data-kind="go_ahead"] { --kind: var(--success); }
[data-kind="extend"] { --kind: var(--warning); }
[data-kind="call_standby"] { --kind: var(--primary-text); }
[data-kind="drop_legs"] { --kind: color-mix(in oklch, var(--primary-text), var(--destructive)); }
[data-kind="none"] { --kind: var(--destructive); }

.inner {
  display: grid;
  grid-template-columns: minmax(0, 1fr);
  gap: 1.25rem;
  max-width: 78rem;
  margin-inline: auto;
  padding: 1rem clamp(1rem, 3vw, 2rem) 1.25rem;
}

.masthead {
  color: var(--foreground);
  background: radial-gradient(60rem 20rem at 50% 30%, #16264a, transparent) var(--night);
}

.bar { display: flex; flex-wrap: wrap; gap: 0.5rem; align-items: center; }
.bar h1 { display: flex; gap: 0.6rem; align-items: center; margin-inline-end: auto; font-size: 1.1rem; }
.bar h1 svg { color: var(--amber); }

main.inner { gap: 1rem; padding-top: 0.5rem; }
.panels { display: grid; grid-template-columns: minmax(0, 1fr); gap: 1.25rem; padding: 0; }
.pair { display: grid; grid-template-columns: repeat(auto-fit, minmax(min(26rem, 100%), 1fr)); gap: 1.25rem; }

.panel {
  display: flex;
  flex-direction: column;
  gap: 0.9rem;
  min-width: 0;
  padding: 1.1rem 1.25rem 1.25rem;
  border: 1px solid var(--border);
  border-radius: 0.75rem;
  background: var(--card);
  box-shadow: 0 1px 3px #0b132212;
}

.panel > h2:not(:first-child) { margin-top: 0.6rem; }
.panel > header { min-height: 1.75rem; display: flex; flex-wrap: wrap; gap: 0.4rem 1rem; align-items: center; justify-content: space-between; }

.panel h2 {
  color: var(--muted-foreground);
  font-size: 0.75rem;
  font-weight: 600;
  letter-spacing: 0.09em;
  text-transform: uppercase;
}

.panel tr, .panel th { --row-background: var(--card); background: var(--card); }

/* A list of things to edit, with a row of fields for each. */
.rows { display: grid; gap: 0.5rem; padding: 0; outline: none; list-style: none; }
.rows:empty { display: none; }
.rows li { display: flex; flex-wrap: wrap; gap: 0.5rem; align-items: baseline; margin: 0; }
.rows .grows { flex: 1; width: 7rem; }
.rows select { width: auto; }
.rows .icon { align-self: start; }

.masthead .bar button:not(.ghost) { background: #ffffff1f; }
.masthead input:not([type="range"]) { background: #0003; }

footer.inner { font-size: 0.85rem; text-align: center; }

@media (max-width: 36rem) {
  .bar h1 { width: 100%; }
  .rows li:has(.field) .grows { flex-basis: 100%; }
}

@media print {
  .masthead { background: none; }
}
