.field { display: inline-grid; gap: 0.2rem; justify-items: start; }
input { width: 7.25rem; font-variant-numeric: tabular-nums; }
.short { width: 4.5rem; }
small { max-width: 14rem; line-height: 1.3; }
