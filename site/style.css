@import "stet/look";

@palette { color: #1f4fa8; gray: cool }

:root {
  --night: #0b1322;
  --amber: #ffc94d;
}

body { background: light-dark(#f2f4f8, #10151f); }

/* Each kind of plan has one color, wherever it shows. */
[data-kind="go_ahead"] { --kind: light-dark(#12733f, #5fd695); }
[data-kind="extend"] { --kind: light-dark(#8a5a00, #ffc94d); }
[data-kind="call_standby"] { --kind: light-dark(#1660b8, #7dbbff); }
[data-kind="drop_legs"] { --kind: light-dark(#8a3bb5, #d7a5f7); }
[data-kind="none"] { --kind: light-dark(#b9272b, #ff8a85); }

.inner {
  display: grid;
  grid-template-columns: minmax(0, 1fr);
  gap: 1.25rem;
  max-width: 78rem;
  margin-inline: auto;
  padding: 1rem clamp(1rem, 3vw, 2rem) 1.25rem;
}

.masthead {
  color: var(--foreground);
  background: radial-gradient(60rem 20rem at 50% 30%, #16264a, transparent) var(--night);
}

.bar { display: flex; flex-wrap: wrap; gap: 0.5rem; align-items: center; }
.bar h1 { display: flex; gap: 0.6rem; align-items: center; margin-inline-end: auto; font-size: 1.1rem; }
.bar h1 svg { color: var(--amber); }

footer.inner { font-size: 0.85rem; text-align: center; }

@media print {
  .masthead { background: none; }
}
