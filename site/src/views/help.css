h2 { outline: none; }
h3 { margin: 0.9rem 0 0; font: 700 1.15rem var(--font-heading); }
p { margin: 0.25rem 0 0; max-width: none; color: var(--ink); }
b { padding: 0 0.25em; border-radius: 4px; background: var(--station-pale); }

.example { display: flex; align-items: center; gap: 0.6rem; margin: 0.25rem 0 0; }
.example :global(.method) { gap: 0.5rem; font-size: 1rem; }
