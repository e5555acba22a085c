.fields { display: flex; flex-wrap: wrap; gap: 0.75rem 1.25rem; align-items: start; }
.name { width: 10rem; }
.airport { width: 4.75rem; }
.fields label { display: flex; flex-direction: column; gap: 0.3rem; align-items: start; }
