.field { display: inline-block; }
input { display: block; width: 7.25rem; font-variant-numeric: tabular-nums; }
.short { width: 4.5rem; }

/* This can appear in the middle of a click elsewhere, so it mustn't move or block what's clicked. */
small {
  display: block;
  position: absolute;
  z-index: 2;
  max-width: 14rem;
  margin: 0.2rem 0.5rem 0 0;
  padding: 0.3rem 0.5rem;
  border: 1px solid;
  border-radius: 0.4rem;
  background: var(--card);
  line-height: 1.3;
  pointer-events: none;
  scroll-margin-block: 4rem 0.5rem;
}

/* The field that's in use shows over another's complaint. */
input:focus { position: relative; z-index: 3; background: var(--card); }
input:focus + small { z-index: 3; }
