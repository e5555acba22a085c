.interview { border-top: 3px solid var(--ring); outline: none; }
.finished { display: grid; flex: 1; gap: 0.5rem; place-content: center; justify-items: center; padding: 1rem; text-align: center; }
.finished :global(svg) { width: 2.5rem; height: 2.5rem; color: var(--primary-text); }
h3 { font-size: 1.35rem; outline: none; }

.to-come { display: grid; gap: 0.3rem; margin-top: auto; padding-top: 0.9rem; border-top: 1px solid var(--border); color: var(--muted-foreground); }
.to-come ul { padding: 0; list-style: none; }
.to-come li { margin: 0; }
