.cell { display: grid; justify-items: start; line-height: 1.35; font-variant-numeric: tabular-nums; }
.cell small, .cell .unasked { color: var(--muted-foreground); }
.link { text-decoration: underline dotted; text-underline-offset: 0.2em; }
