.scoreboard {
  display: flex;
  align-items: baseline;
  gap: 0 1rem;
  margin-block: -0.2rem;
  padding: 0.2rem 0.9rem;
  border-radius: var(--radius);
  background: var(--dusk);
  color: #c3b7cf;
  font-size: 0.85rem;
  line-height: 1.3rem;
  white-space: nowrap;
}

h2 { margin: 0; color: var(--cream); font-size: 1.05rem; line-height: inherit; }
p { margin: 0; }
b { color: var(--baker-bright); }
ol { display: flex; flex-wrap: wrap; gap: 0 0.9rem; margin: 0; padding: 0; list-style: none; }
li { margin: 0; }

.totals { display: flex; align-items: baseline; gap: 0.6rem; margin-left: auto; }
.totals b { font: 700 1.05rem/1.3rem var(--font-heading); }

@media (max-width: 760px) {
  .scoreboard { flex-wrap: wrap; gap: 0 0.5rem; padding-inline: 0.5rem; font-size: 0.72rem; line-height: 1rem; }
  h2, .totals b { font-size: 0.85rem; line-height: 1rem; }
  ol { order: 1; width: 100%; gap: 0 0.6rem; }
  .totals { gap: 0.4rem; }
}
